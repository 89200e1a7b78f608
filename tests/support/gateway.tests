// The yard with a gate in its wall, for the tests of what a game can ask.

import scenery {
  CharacterId, Door, Exposure, Outline, Patch, Picture, Pose, Rect, Scene, Side, Target,
}
import ./shapes { at, box }
import ./yard { location_of, pillar, someone, wall }

pub data Gateway { scene: Scene, draws_first: Bool }

// A test that calls this runs twice: with a draw before every question, and with no draw at all.
pub fn Gateway.new() -> Gateway {
  Gateway { scene: empty_scene(), draws_first: each(true, false) }
}

pub fn empty_scene() -> Scene {
  leaf = Outline {
    name: "leaf",
    corners: box(58, 48, 92, 100),
    baseline: [at(58, 100), at(92, 100)],
  }

  patch = Patch { picture: Picture.filled(6, 60, 0xff80_5020), at: at(54, 50) }
  gate = Door { shut: Pose { outlines: [leaf] }, open: Pose { patch } }
  pierced = Outline { ..wall, holes: [box(60, 50, 90, 100)] }
  Scene(location_of([pillar, pierced], [("gate", gate)]))
}

pub fn Gateway.add(edit self, side: Side, x: Int, y: Int, alpha: u8 = 255) -> CharacterId {
  @scene.add(someone(side, x, y, (u32(alpha) << 24) | 0xff_0000))
}

// Adds a party member behind the wall, and then an enemy and a neutral character on one spot in
// front of it. `alpha` is the last one's.
pub fn Gateway.add_three(edit self, alpha: u8) -> (CharacterId, CharacterId, CharacterId) {
  (@add(:party, 40, 95), @add(:enemy, 40, 110), @add(:neutral, 40, 110, alpha))
}

pub fn Gateway.point(edit self, x: Int, y: Int) -> Target {
  if @draws_first { @scene.draw() }
  @scene.target_at(at(x, y))
}

pub fn Gateway.drag(edit self, from: (Int, Int), to: (Int, Int)) -> List<CharacterId> {
  if @draws_first { @scene.draw() }
  @scene.characters_in(at(from.0, from.1), at(to.0, to.1))
}

pub fn Gateway.exposure(edit self, who: CharacterId) -> Exposure {
  if @draws_first { @scene.draw() }
  @scene.exposure(who)
}

pub fn exposed(in_view: Int, solid: Int, edges: (Int, Int, Int, Int)) -> Exposure {
  (left, top, right, bottom) = edges
  Exposure { in_view, solid, bounds: Rect { left, top, right, bottom } }
}
