// What a modder supplies: a painting, and the scenery in it that characters can walk behind.

import ./geometry { Point }
import ./picture { Picture }

// Doors go by name. Where their patches overlap, the one that was put in later is on top.
pub data Location {
  painting: Picture,
  outlines: List<Outline> = [],
  doors: Map<Text, Door> = Map(),
}

// A piece of scenery. `corners` go around it, and each of `holes` is cut out of it, as for the
// opening of an arch. `baseline` runs along the ground under it, from one side to the other, and
// may be a single point for something as narrow as a pillar. The name is for reports, and for
// telling a game what the player is pointing at.
pub data Outline {
  name: Text,
  corners: List<Point>,
  baseline: List<Point>,
  holes: List<List<Point>> = [],
}

// Scenery that moves. `swinging` has any poses that it goes through between shut and open.
pub data Door { shut: Pose, open: Pose, swinging: List<Pose> = [] }

// The number is a position in the door's `swinging` poses.
pub type DoorState = shut | swinging(Int) | open

// The door and the pose that an outline belongs to. It only stands while the door is in that pose.
pub data Owner { door: Text, pose: DoorState }

// How a door looks in one position, and what it hides there. A pose that's already in the painting
// needs no patch.
pub data Pose { patch: Patch? = none, outlines: List<Outline> = [] }

// A picture that's laid on the painting, under all characters, with its top left corner at `at`.
// Leave it clear wherever painted scenery is in front of the door.
pub data Patch { picture: Picture, at: Point }
