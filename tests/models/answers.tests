// Slow answers to a game's questions, written from the words of the rules, a pixel at a time.

import scenery { CharacterId, DoorState, Exposure, Location, Outline, Picture, Point, Rect, Target }
import /src/geometry { max_coordinate }
import ./renderer { Actor }
import ../support/shapes { at }

// A scene as it stands. The actors are in the order that they were added, and `ids` are theirs.
pub type Facts {
  width: Int,
  height: Int,
  actors: [Actor],
  ids: [CharacterId],
  outlines: List<Outline> = [],
  // What pointing at each of those outlines gives.
  targets: List<Target> = [],
  patches: List<(Text, Picture, Point)> = [],
}

// A door that isn't in `doors` is shut.
pub fn Facts.new(
  location: Location,
  doors: Map<Text, DoorState>,
  actors: [Actor],
  ids: [CharacterId],
) -> Facts {
  var facts = Facts {
    width: location.painting.width,
    height: location.painting.height,
    actors,
    ids,
  }

  for outline in location.outlines { facts.stand(outline, :scenery(outline.name)) }
  for name, door in location.doors {
    pose = renderer.pose_of(door, doors.get(name) else :shut)
    for outline in pose.outlines { facts.stand(outline, :door(name)) }
    if pose.patch is some(patch) { facts.patches.push((name, patch.picture, patch.at)) }
  }

  facts
}

fn Facts.stand(edit self, outline: Outline, take target: Target) {
  if not renderer.is_usable(outline.baseline) { return }
  @outlines.push(outline)
  @targets.push(target)
}

pub fn Facts.target_at(self, x: Int, y: Int) -> Target {
  if not @is_inside(x, y) { return :nothing }

  order = @front_to_back()
  for i in order {
    if @is_in_view(@actors[i], x, y) { return :character(@ids[i]) }
  }

  for i in order {
    if @shows(@actors[i], x, y) { return :ghost(@ids[i]) }
  }

  for (name, picture, corner) in reverse @patches {
    if @is_solid(picture, corner.x, corner.y, x, y) { return :door(name) }
  }

  var target = Target.ground, nearest = Int.min_value()
  for i, outline in @outlines {
    if not renderer.covers(outline, x, y) { continue }
    row = first_row_in_front(outline.baseline, x)
    if row >= nearest { (target, nearest) = (@targets[i], row) }
  }

  target
}

pub fn Facts.characters_in(self, a: Point, b: Point) -> List<CharacterId> {
  caught = @front_to_back().filter(i => @solid_pixels(@actors[i]).any(((x, y)) => {
    is_between(x, a.x, b.x) and is_between(y, a.y, b.y) and @shows(@actors[i], x, y)
  }))

  caught.map(i => @ids[i])
}

pub fn Facts.exposure(self, actor: Actor) -> Exposure {
  solid = @solid_pixels(actor)
  Exposure {
    in_view: solid.count(((x, y)) => @is_in_view(actor, x, y)),
    solid: solid.size,
    bounds: around(solid.filter(((x, y)) => @shows(actor, x, y))),
  }
}

fn around(pixels: [(Int, Int)]) -> Rect? {
  (xs, ys) = (pixels.map(pixel => pixel.0), pixels.map(pixel => pixel.1))
  Rect {
    left: try xs.min(),
    top: try ys.min(),
    right: (try xs.max()) + 1,
    bottom: (try ys.max()) + 1,
  }
}

fn is_between(n: Int, a: Int, b: Int) -> Bool { a <= n <= b or b <= n <= a }

fn first_row_in_front(baseline: [Point], x: Int) -> Int {
  var low: Int = -max_coordinate, high: Int = max_coordinate
  while low < high {
    middle = low + (high - low) / 2
    if renderer.is_behind(baseline, at(x, middle)) { low = middle + 1 } else { high = middle }
  }

  low
}

// The sort is stable, so a tie keeps the order of adding.
fn Facts.front_to_back(self) -> List<Int> {
  List.filled_by(@actors.size, i => i).sorted_by(i => @actors[i].feet.y).reversed()
}

fn Facts.is_inside(self, x: Int, y: Int) -> Bool { 0 <= x < @width and 0 <= y < @height }

fn Facts.is_solid(self, picture: Picture, left: Int, top: Int, x: Int, y: Int) -> Bool {
  @is_inside(x, y)
    and renderer.pixel(picture, x - left, y - top) is some(color)
    and color >= 0x8000_0000
}

fn Facts.has_solid(self, actor: Actor, x: Int, y: Int) -> Bool {
  @is_solid(actor.picture, actor.feet.x - actor.anchor.x, actor.feet.y - actor.anchor.y, x, y)
}

fn Facts.solid_pixels(self, actor: Actor) -> List<(Int, Int)> {
  (left, top) = (actor.feet.x - actor.anchor.x, actor.feet.y - actor.anchor.y)
  width = actor.picture.width
  List
    .filled_by(actor.picture.pixels.size, i => (left + i % width, top + i / width))
    .filter(((x, y)) => @has_solid(actor, x, y))
}

fn Facts.is_in_view(self, actor: Actor, x: Int, y: Int) -> Bool {
  @has_solid(actor, x, y) and not renderer.is_hidden(@outlines, actor.feet, x, y)
}

fn Facts.shows(self, actor: Actor, x: Int, y: Int) -> Bool {
  @is_in_view(actor, x, y) or (actor.side is :party and @has_solid(actor, x, y))
}
