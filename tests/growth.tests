// Each list that a modder or a game supplies is made very long in turn. Work that grows by the
// square of its length runs into a test's limit.

import scenery {
  Character, Door, Exposure, Location, Outline, Picture, Point, Pose, Scene, Sprite, Target,
}
import /src/helpers { picture_of }
import ./support/shapes { at, box }

type Long = outlines | corners | holes | baseline | doors | poses | pose_outlines | characters

// There are this many rows of squares, and as many columns. A gap of one pixel parts them.
const across = 300
const size = 3 * across
const ground: u32 = 0xff00_0000

fn square(i: Int) -> List<Point> {
  (x, y) = (i % across * 3, i / across * 3)
  box(x + 1, y + 1, x + 3, y + 3)
}

fn stone(take corners: List<Point>) -> Outline {
  Outline { name: "stone", corners, baseline: [at(0, size)] }
}

// However it's traced, the scenery hides the last square.
fn location_with(long: Long) -> Location {
  squares = List.filled_by(across * across, square)
  last = stone(square(squares.size - 1))
  var location = Location { painting: Picture.filled(size, size, ground) }
  match long {
    :outlines => location.outlines = squares.map(corners => stone(corners))
    :corners => location.outlines.push(
      stone(squares.flat_map(corners => corners + [corners[0], at(0, corners[0].y)]))
    )
    :holes => location.outlines.push(Outline {
      ..stone(box(0, 0, size, size)),
      holes: copy squares[..squares.size - 1],
    })
    :baseline => location.outlines.push(Outline {
      ..last,
      baseline: List.filled_by(squares.size, x => at(x, size + x % 2)),
    })
    :doors => for i, corners in squares {
      location.doors["door {i}"] = Door { shut: Pose { outlines: [stone(corners)] }, open: Pose {} }
    }
    :poses => location.doors["door"] = Door {
      shut: Pose { outlines: [last] },
      swinging: squares.map(corners => Pose { outlines: [stone(corners)] }),
      open: Pose {},
    }
    :pose_outlines => location.doors["door"] = Door {
      shut: Pose { outlines: squares.map(corners => stone(corners)) },
      open: Pose {},
    }
    :characters => location.outlines.push(last)
  }

  location
}

test "any one list may be very long" {
  long = each(Long.all)
  var scene = Scene(location_with(long))

  sprite = Sprite(picture_of(["o"]), at(0, 0))
  orc = Character { sprite, feet: at(size - 2, size - 2), side: :enemy }
  crowd = if long is :characters { across * across } else { 1 }
  orcs = List.filled_by(crowd, _ => scene.add(orc))
  expect scene.target_at(orc.feet) == match long {
    :doors => Target.door("door {across * across - 1}")
    :poses | :pose_outlines => Target.door("door")
    else => Target.scenery("stone")
  }

  expect scene.characters_in(at(0, 0), at(size, size)) == []
  expect scene.exposure(orcs[0]) == Exposure { in_view: 0, solid: 1, bounds: none }
  scene.draw()
  expect scene.picture.color_at(size - 2, size - 2) == ground
}
