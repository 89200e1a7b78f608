import scenery { Door, Location, Outline, Patch, Picture, Pose, Scene }
import /src/geometry { max_coordinate }
import /src/helpers { picture_of, text_of }
import ./support/generated { character_of }
import ./models/renderer { Actor }
import ./models/answers { Facts }
import ./support/shapes { at, box, points }

const far = max_coordinate

test "the farthest coordinates are drawn and answered exactly" {
  corners = points([(-far, -far), (far, far), (-far, far)])
  cliff = Outline { name: "cliff", corners, baseline: points([(-far, far), (far, 1 - far)]) }
  feet = at(each(-far, 1, far), each(-far, 0, far))
  patch = Patch { picture: picture_of(["=="]), at: feet }
  doors = Map.of_pairs([(Text("hatch"), Door { shut: Pose { patch }, open: Pose {} })])
  location = Location { painting: Picture.filled(4, 4, 0xff00_0000), outlines: [cliff], doors }

  // The first anchor brings the sprite back into view, and the second takes it twice as far away.
  anchor = each(feet, at(-feet.x, -feet.y))
  rim = each(none, some(u32(0xffff_ff00)))
  actor = Actor { picture: picture_of(["aaa", "aaa", "aaa"]), anchor, feet, side: :party, rim }
  var scene = Scene(location)
  who = scene.add(character_of(actor))
  scene.set_rim(who, rim)
  scene.draw()
  expect scene.picture == renderer.render(location, [actor], Map())

  (actors, ids) = ([actor], [who])
  facts = Facts(location, Map(), actors, ids)
  for pixel in [feet, at(0, 2), at(2, 0), at(0, 3)] {
    expect scene.target_at(pixel) == facts.target_at(pixel.x, pixel.y)
    expect scene.characters_in(feet, pixel) == facts.characters_in(feet, pixel)
  }

  expect scene.exposure(who) == facts.exposure(actor)
}

// This would take minutes if each stone were compared with all 200,000 spans of the fence.
test "a long fence can overlap many small things" {
  pickets =
    List.filled_by(500, i => points([(2 * i, 400), (2 * i, 0), (2 * i + 1, 0), (2 * i + 1, 400)]))
  fence = Outline {
    name: "fence",
    corners: pickets.flatten(),
    baseline: points([(0, 400), (1000, 400)]),
  }

  stones = List.filled_by(20_000, i => {
    (x, y) = (i % 250 * 4, i / 250 * 5)
    Outline { name: "stone", corners: box(x, y, x + 3, y + 3), baseline: [at(x, y + 3)] }
  })

  expect Scene(Location {
    painting: Picture.filled(1000, 400, 0),
    outlines: [fence] + stones,
  }) succeeds
}

// This would take minutes if each hole were cut out of all that the earlier ones had left.
test "a lattice can have very many holes" {
  holes = List.filled_by(90_000, i => {
    (x, y) = (i % 300 * 3, i / 300 * 3)
    box(x + 1, y + 1, x + 3, y + 3)
  })

  lattice = Outline { name: "lattice", corners: box(0, 0, 900, 900), baseline: [at(0, 900)], holes }
  var scene =
    Scene(Location { painting: Picture.filled(900, 900, 0xff00_0023), outlines: [lattice] })
  orc = Actor { picture: picture_of(["oooo"]), anchor: at(0, 0), feet: at(896, 899), side: :enemy }
  _ = scene.add(character_of(orc))
  scene.draw()
  expect text_of(scene.picture)[899].ends_with("##o#oo")
}

// Each solid pixel is a span of its own, and every other pixel is in the rim.
test "a rim can have very many spans" {
  pixels = List.filled_by(400 * 400, i => if (i + i / 400) % 2 == 0 { u32(0xffff_0000) } else { 0 })
  picture = Picture { width: 400, height: 400, pixels }
  var scene = Scene(Location { painting: Picture.filled(400, 400, 0xff00_0000) })
  swarm = scene.add(character_of(Actor { picture, anchor: at(0, 0), feet: at(0, 0), side: :enemy }))
  scene.set_rim(swarm, 0xffff_ff00)
  scene.draw()
  expect scene.picture.pixels == pixels.map(color => if color == 0 { 0xffff_ff00 } else { color })
}
