// What a modder supplies: a painting, and the scenery in it that characters can walk behind.

import ./geometry { Point }
import ./picture { Picture }

pub data Location { painting: Picture, outlines: List<Outline> = [] }

// A piece of scenery. `corners` go around it, and each of `holes` is cut out of it, as for the
// opening of an arch. `baseline` runs along the ground under it, from one side to the other, and
// may be a single point for something as narrow as a pillar. The name is only for reports.
pub data Outline {
  name: Text,
  corners: List<Point>,
  baseline: List<Point>,
  holes: List<List<Point>> = [],
}
