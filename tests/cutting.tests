import scenery { Character, Location, Outline, Picture, Scene, Side, Sprite }
import /src/helpers { picture_of, text_of }
import ./support/shapes { at, box, points }
import ./support/yard { blue, colors, count, location_of, red, someone, yard }

fn figure(letter: Str, x: Int, y: Int, side: Side = :enemy) -> Character {
  row = letter.repeat(3)
  Character { sprite: Sprite(picture_of([row, row, row]), at(1, 2)), feet: at(x, y), side }
}

fn shown(painting: [Str], outlines: [Outline], cast: [Character]) -> List<Text> {
  var scene = Scene(Location { painting: picture_of(painting), outlines: copy outlines })
  for character in cast { _ = scene.add(character) }
  scene.draw()
  text_of(scene.picture)
}

fn by_pillar(cast: [Character]) -> List<Text> {
  pillar = Outline { name: "pillar", corners: box(2, 0, 4, 4), baseline: points([(2, 3), (4, 3)]) }
  shown(["..##..", "..##..", "..##..", "..##.."], [pillar], cast)
}

test "a pillar cuts someone who is behind it, and not someone on its baseline" {
  expect by_pillar([figure("a", 2, 2)]) == [".a##..", ".a##..", ".a##..", "..##.."]
  expect by_pillar([figure("a", 2, 3)]) == ["..##..", ".aaa..", ".aaa..", ".aaa.."]
}

test "an arm is cut though the feet are beyond the end of the baseline" {
  expect by_pillar([figure("a", 1, 2)]) == ["aa##..", "aa##..", "aa##..", "..##.."]
}

test "the nearer character is on top, and in a tie the one that was added later" {
  expect by_pillar([figure("a", 2, 4), figure("b", 3, 3)])[2] == ".aaab."
  expect by_pillar([figure("a", 2, 3), figure("b", 3, 3)])[2] == ".abbb."
}

test "two characters in one row are on opposite sides of a slanting wall" {
  wall = Outline { name: "wall", corners: box(0, 1, 8, 4), baseline: points([(0, 4), (8, 0)]) }
  painting = ["........", "########", "########"]
  expect shown(painting, [wall], [figure("a", 1, 2), figure("b", 6, 2)])
    == ["aaa..bbb", "#####bbb", "#####bbb"]
}

test "someone behind an arch is seen through its opening" {
  arch = Outline {
    name: "arch",
    corners: box(0, 0, 5, 3),
    baseline: [at(2, 3)],
    holes: [box(2, 1, 3, 3)],
  }

  expect shown(["#####", "##.##", "##.##"], [arch], [figure("a", 2, 2)])
    == ["#####", "##a##", "##a##"]
}

test "the hidden part of a party member is stippled, and that of anyone else is gone" {
  expect by_pillar([figure("a", 2, 2, :party)]) == [".aa#..", ".a#a..", ".aa#..", "..##.."]
  expect by_pillar([figure("a", 2, 2, each(:enemy, :neutral))])[1] == ".a##.."
}

fn by_slanting_wall(cast: [Character]) -> List<Text> {
  wall = Outline { name: "wall", corners: box(0, 0, 5, 4), baseline: points([(1, 4), (3, 1)]) }
  shown(["#####", "#####", "#####", "#####"], [wall], cast)
}

test "a hidden enemy leaves no hole in the ghost behind it" {
  hero = figure("h", 1, 2, :party)
  expect by_slanting_wall([hero]) == ["h#h##", "#h###", "h#h##", "#####"]
  expect by_slanting_wall([hero, figure("e", 1, 3)]) == by_slanting_wall([hero])
}

test "a ghost doesn't cover someone in view, even one whose feet are higher up" {
  expect by_slanting_wall([figure("h", 1, 3, :party), figure("e", 3, 2)])
    == ["##eee", "#heee", "h#eee", "#h###"]
}

test "the stipple is fixed to the painting, so a dithered ghost comes and goes as it walks" {
  pixels = List.filled_by(16 * 40, i => if (i % 16 + i / 16) % 2 == 0 { red } else { 0 })
  sprite = Sprite(Picture { width: 16, height: 40, pixels }, at(8, 39))
  var scene = yard()
  hero = scene.add(Character { sprite, feet: at(60, 80), side: :party })
  expect count(edit scene, red) == 0
  scene.move(hero, at(61, 80))
  expect count(edit scene, red) == 320
  scene.move(hero, at(62, 80))
  expect count(edit scene, red) == 0
}

test "someone behind a low slanting fence covers, above it, someone in front of it" {
  fence = Outline {
    name: "fence",
    corners: points([(0, 60), (160, 140), (160, 130), (0, 50)]),
    baseline: points([(0, 60), (160, 140)]),
  }

  var scene = Scene(location_of([fence]))
  hero = scene.add(someone(:party, 70, 96, blue))
  orc = scene.add(someone(:enemy, 78, 98))
  expect colors(edit scene, [(74, 70), (74, 92)]) == [red, blue]
  expect scene.target_at(at(74, 70)) == :character(orc)
  expect scene.target_at(at(74, 92)) == :character(hero)
}
