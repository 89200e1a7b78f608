const orc_skin: u32 = 0xff78_c040

test "the orc isn't seen until the gate opens" {
  expect play().map(moment => moment.pixels.has(orc_skin)) == [false, true, true, true]
}

test "a click on the shut gate doesn't reach the orc" {
  var scene = Scene(courtyard.location())
  orc = scene.add(Character { sprite: cast.orc(), feet: Point { x: 204, y: 112 }, side: :enemy })
  chest = Point { x: 204, y: 98 }
  expect scene.target_at(chest) == :door("gate")
  scene.set_door("gate", :open)
  expect scene.target_at(chest) == :character(orc)
}

test "the gate's patches are no larger than its leaf" {
  gate = courtyard.location().doors.get("gate") else panic("the courtyard has a gate")
  patches = ([gate.shut] + gate.swinging + [gate.open]).filter_map(pose => pose.patch)
  expect patches.map(patch => (patch.picture.width, patch.picture.height))
    == [(32, 66), (18, 71), (32, 66)]
}

test "a BMP file has its rows from the bottom up" {
  file = bitmap.encode(Picture { width: 1, height: 2, pixels: [0xff01_0203, 0xff04_0506] })
  expect file.le32(2) == 62 and file.le32(10) == 54 and file[54..] == [6, 5, 4, 255, 3, 2, 1, 255]
}
