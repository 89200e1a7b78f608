// A scene's memory goes by what's in it, and not by how many frames it has drawn.

import random { Rng }
import scenery {
  Character, CharacterId, Door, Location, Outline, Picture, Pose, Scene, Side, Sprite,
}
import sim
import tasks
import ./support/shapes { at, box }

const size = 64

// However it's played, it holds a crowd, one of whom is a dithered cloud.
type Square { scene: Scene, speck: Sprite, dithered: Sprite, crowd: List<CharacterId>, cloud: Int }

type Step = drift | walk | change_places | come_back | set_rim | swing

fn Square.new() -> Square {
  pillar = Outline { name: "pillar", corners: box(28, 0, 36, size), baseline: [at(32, size)] }
  leaf = Outline { name: "leaf", corners: box(0, 24, size, 40), baseline: [at(32, size)] }
  var scene = Scene(Location {
    painting: Picture.filled(size, size, 0xff00_0000),
    outlines: [pillar],
    doors: Map.of_pairs([("gate", Door { shut: Pose { outlines: [leaf] }, open: Pose {} })]),
  })

  pixels =
    List.filled_by(size * size, i => if (i + i / size) % 2 == 0 { u32(0xffff_ffff) } else { 0 })
  dithered = Sprite(Picture { width: size, height: size, pixels }, at(32, 32))
  speck = Sprite(Picture.filled(2, 2, 0xffff_0000), at(0, 0))
  crowd = List.filled_by(100, i => {
    scene.add(Character {
      sprite: if i == 0 { dithered } else { speck },
      feet: at(32, 32),
      side: :party,
    })
  })

  scene.set_rim(crowd[0], 0xffff_ff00)
  scene.draw()
  Square { scene, speck, dithered, crowd, cloud: 0 }
}

fn Square.anywhere(self, i: Int, edit rng: Rng) -> Character {
  Character {
    sprite: if i == @cloud { @dithered } else { @speck },
    feet: at(24 + rng.below(16), 24 + rng.below(16)),
    side: Side.all[rng.below(3)],
  }
}

fn Square.take_step(edit self, step: Step, edit rng: Rng) {
  i = rng.below(@crowd.size)
  match step {
    :drift => @scene.move(@crowd[@cloud], @anywhere(@cloud, edit rng).feet)
    :walk => @scene.move(@crowd[i], @anywhere(i, edit rng).feet)
    :change_places => for j in [replace(edit @cloud, i), i] {
      @scene.replace(@crowd[j], @anywhere(j, edit rng))
    }
    :come_back => {
      @scene.remove(@crowd[i])
      @crowd[i] = @scene.add(@anywhere(i, edit rng))
    }
    :set_rim => for j in [@cloud, i] {
      @scene.set_rim(@crowd[j], if rng.chance(0.7) { some(u32(0xffff_ff00)) } else { none })
    }
    :swing => @scene.set_door("gate", if rng.chance(0.5) { :open } else { :shut })
  }
}

test "a long game needs at most twice the memory that was asked for in setting it up" (seed: Int) {
  set_time_limit(120s)
  memory = 2 * sim.bytes_allocated(() => { _ = Square() })
  expect tasks.isolated(limits: tasks.Limits { memory }, () => {
    var rng = random.new(seed), square = Square()
    for _ in 0..100 {
      for _ in 0..6 {
        square.take_step(Step.all[rng.below(Step.all.size)], edit rng)
      }

      square.scene.draw()
    }
  }) succeeds
}
