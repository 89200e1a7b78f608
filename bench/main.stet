// Times the package on a location as large as any in the games that it's meant for.

import random { Rng }
import scenery {
  Character, CharacterId, Door, Location, Outline, Patch, Picture, Point, Pose, Scene, Sprite,
}

const width = 5120
const height = 3840
const frames = 200

// A slanting stretch of wall, whose foot starts at (x, y).
fn wall(x: Int, y: Int, length: Int) -> Outline {
  baseline: List<Point> = [Point { x, y }, Point { x: x + length, y: y + length / 2 }]
  top = baseline.reversed().map(point => Point { ..point, y: point.y - 90 })
  Outline { name: "the wall at ({x}, {y})", corners: baseline + top, baseline }
}

fn town(edit rng: Rng, walls: Int) -> Location {
  outlines =
    List.filled_by(walls, _ => wall(rng.below(width), rng.below(height), 20 + rng.below(80)))
  patch = Patch { picture: Picture.filled(80, 130, 0xff80_5020), at: Point { x: 2000, y: 1910 } }
  gate = Door { shut: Pose { patch, outlines: [wall(2000, 2000, 80)] }, open: Pose {} }
  painting = Picture.filled(width, height, 0xff40_6040)
  Location { painting, outlines, doors: Map.of_pairs([("gate", gate)]) }
}

// An oval that's 48 pixels by 80.
fn walker(color: u32) -> Sprite {
  pixels = List.filled_by(48 * 80, i => {
    is_inside = ((i % 48 - 24) * 5).pow(2) + ((i / 48 - 40) * 3).pow(2) < 120 * 120
    if is_inside { color } else { 0 }
  })

  Sprite(Picture { width: 48, height: 80, pixels }, Point { x: 24, y: 78 })
}

fn recruit(edit scene: Scene, edit rng: Rng, count: Int, color: u32) -> List<CharacterId> {
  sprite = walker(color)
  List.filled_by(count, i => {
    feet = Point { x: rng.below(width), y: rng.below(height) }
    scene.add(Character { sprite, feet, side: if i % 2 == 0 { :party } else { :enemy } })
  })
}

fn walk(edit scene: Scene, walkers: [CharacterId]) {
  for who in walkers {
    feet = scene.character(who)?.feet else panic("nobody leaves")
    scene.move(who, Point { x: feet.x + 2, y: feet.y + 1 })
  }
}

fn time_frames<E>(title: Str, edit scene: Scene, change: fn(edit Scene, Int) fails E) fails E {
  scene.draw()
  start = Clock.monotonic()
  for frame in 0..frames {
    change(edit scene, frame)
    scene.draw()
  }

  Console.print("{title}: {(Clock.monotonic() - start).micros() / frames} us a frame")
}

// `ask` returns a number from its answer. Their total is printed, so that no call is optimized
// away.
fn time_calls<E>(title: Str, calls: Int, ask: fn(Int) -> Int fails E) fails E {
  start = Clock.monotonic()
  var total = 0
  for call in 0..calls { total += ask(call) }
  Console.print("{title}: {(Clock.monotonic() - start).micros() / calls} us a call ({total} found)")
}

// Everyone has just moved, and hasn't been drawn.
fn time_questions(edit scene: Scene, everyone: [CharacterId]) {
  walk(edit scene, everyone)
  time_calls("pointing among 1,000", everyone.size, i => {
    feet = scene.character(everyone[i])?.feet else panic("nobody leaves")
    Int(scene.target_at(Point { ..feet, y: feet.y - 40 }) is :character(_))
  })

  time_calls("exposure among 1,000", everyone.size, i => scene.exposure(everyone[i]).in_view)
  time_calls("dragging over 1,000", frames, i => {
    scene.characters_in(Point { x: -i, y: 0 }, Point { x: width, y: height }).size
  })
}

fn time_rims(edit scene: Scene, everyone: [CharacterId]) {
  for count in [6, everyone.size] {
    walkers = everyone[..count]
    for who in walkers { scene.set_rim(who, 0xffff_ff00) }
    title = "{count.with_commas()} of 1,000 walk, with rims"
    time_frames(title, edit scene, (edit live, _) => walk(edit live, walkers))
  }
}

fn main() {
  var rng = random.new(1)
  location = town(edit rng, 3000)
  start = Clock.monotonic()
  var scene = Scene(take location)
  party = recruit(edit scene, edit rng, 6, 0xff20_40c0)
  scene.draw()
  Console.print("loading 3,000 outlines, and the first draw: {(Clock.monotonic() - start).ms()} ms")

  time_frames("6 walk", edit scene, (edit live, _) => walk(edit live, party))
  crowd = recruit(edit scene, edit rng, 994, 0xffc0_4020)
  time_frames("6 of 1,000 walk", edit scene, (edit live, _) => walk(edit live, party))
  time_frames("a door swings among 1,000", edit scene, (edit live, frame) => {
    live.set_door("gate", if frame % 2 == 0 { :open } else { :shut })
  })

  time_frames("1,000 walk", edit scene, (edit live, _) => walk(edit live, party + crowd))
  time_questions(edit scene, party + crowd)
  for who in party + crowd { scene.remove(who) }
  shades = recruit(edit scene, edit rng, 1000, 0x8020_40c0)
  time_frames("1,000 translucent ones walk", edit scene, (edit live, _) => walk(edit live, shades))
  for who in shades { scene.remove(who) }
  time_rims(edit scene, recruit(edit scene, edit rng, 1000, 0xff20_40c0))
}
