// A dithered cloud drifts over a crowd, behind a pillar. The same two pictures repeat, so the
// program should stay near the memory that it began with.

import scenery { Character, Location, Outline, Picture, Point, Scene, Sprite }
import unix { Process }

const max_megabytes = 50

fn at(x: Int, y: Int) -> Point { Point { x, y } }

fn play(crowd: Int) {
  corners: List<Point> = [at(300, 100), at(320, 100), at(320, 400), at(300, 400)]
  pillar = Outline { name: "pillar", corners, baseline: [at(310, 400)] }
  var scene =
    Scene(Location { painting: Picture.filled(640, 480, 0xff00_0000), outlines: [pillar] })

  pixels = List.filled_by(640 * 480, i => if (i + i / 640) % 2 == 0 { u32(0xffff_ffff) } else { 0 })
  dithered = Sprite(Picture { width: 640, height: 480, pixels }, feet: at(320, 240))
  cloud = scene.add(Character { sprite: dithered, feet: at(320, 240), side: :neutral })
  sprite = Sprite(Picture.filled(16, 40, 0xffff_0000), feet: at(8, 39))
  orcs =
    List.filled_by(crowd, _ => scene.add(Character { sprite, feet: at(300, 200), side: :enemy }))
  scene.draw()

  for frame in 1..=1200 {
    scene.move(cloud, at(320 + frame % 2, 240))
    for orc in orcs { scene.move(orc, at(300 + frame % 2, 200)) }
    scene.draw()
  }
}

fn main() -> u8 {
  for crowd in [100, 1000] {
    play(crowd)
    :ok(_, _, peak) = Process.resource_usage() else panic("the system knows a process's memory")
    Console.print("{crowd} enemies: {peak / 1_000_000} MB at most")
    if peak > max_megabytes * 1_000_000 { return 1 }
  }

  0
}
