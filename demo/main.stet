// Plays a short scene in a courtyard, and saves four moments of it as courtyard.bmp.

import io
import scenery { Character, Picture, Point, Scene }
import ./bitmap
import ./cast
import ./courtyard

fn play() -> List<Picture> {
  var scene = Scene(courtyard.location()), moments = List<Picture>()

  // The knight is behind a pillar, the mage behind the wall, and the orc behind the door.
  knight =
    scene.add(Character { sprite: cast.knight(), feet: Point { x: 158, y: 184 }, side: :party })
  mage = scene.add(Character { sprite: cast.mage(), feet: Point { x: 132, y: 140 }, side: :party })
  orc = scene.add(Character { sprite: cast.orc(), feet: Point { x: 204, y: 112 }, side: :enemy })
  scene.draw()
  moments.push(scene.picture)

  scene.move(knight, Point { x: 140, y: 176 })
  scene.move(mage, Point { x: 98, y: 162 })
  scene.set_door("gate", :swinging(0))
  scene.draw()
  moments.push(scene.picture)

  scene.move(knight, Point { x: 164, y: 206 })
  scene.move(mage, Point { x: 92, y: 188 })
  scene.set_door("gate", :open)
  scene.draw()
  moments.push(scene.picture)

  scene.move(orc, Point { x: 212, y: 140 })
  scene.move(knight, Point { x: 200, y: 166 })
  scene.move(mage, Point { x: 246, y: 112 })
  scene.draw()
  moments.push(scene.picture)
  moments
}

fn main() {
  io.save("courtyard.bmp", bitmap.encode(bitmap.sheet(play())))
  Console.print("Saved courtyard.bmp")
}
