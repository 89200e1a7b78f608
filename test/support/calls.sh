# Writes games that use some of the package's calls. Which of the package's claims a game has to
# prove, and what the prover knows as it does, both go by the calls that the game makes.

# Each line has a call's name, and then a statement that uses it.
calls='
despite_contradictions Console.print(Scene.despite_contradictions(location()).1.map(report => report.text()).join("; "))
of Console.print("{Picture.of(1, 1, [0]) is none} {Point.of(1, 2) is none}")
add _ = scene.add(orc())
move scene.move(scene.add(orc()), at(30, 50))
replace scene.replace(scene.add(orc()), Character { ..orc(), side: :party })
remove scene.remove(scene.add(orc()))
character Console.print("{scene.character(scene.add(orc()))?.side == :enemy}")
set_rim scene.set_rim(scene.add(orc()), 0xffff_ff00)
set_door scene.set_door("gate", :open)
door Console.print("{scene.door("gate") == :open}")
target_at Console.print("{scene.target_at(at(30, 30)) is :ground}")
characters_in Console.print("{scene.characters_in(at(0, 0), at(63, 63)).size}")
exposure Console.print("{scene.exposure(scene.add(orc())).in_view}")
draw Console.print("{scene.draw().size} {scene.picture.color_at(30, 30)}")
'
every_call=$(echo "$calls" | cut -d ' ' -f 1)

# Prints a program that loads a location, and then makes the calls that are named.
game_with() {
  cat <<'END'
import mods/scenery {
  Character, Door, Location, Outline, Patch, Picture, Point, Pose, Scene, Sprite,
}

fn at(x: Int, y: Int) -> Point { Point { x, y } }

fn location() -> Location {
  corners: List<Point> = [at(20, 20), at(40, 20), at(40, 60), at(20, 60)]
  leaf = Outline { name: "leaf", corners, baseline: [at(20, 60), at(40, 60)] }
  patch = Patch { picture: Picture.filled(20, 40, 0xff80_5020), at: at(20, 20) }
  gate = Door { shut: Pose { patch, outlines: [leaf] }, open: Pose {} }
  Location { painting: Picture.filled(64, 64, 0xff00_0000), doors: Map.of_pairs([("gate", gate)]) }
}

pub fn orc() -> Character {
  sprite = Sprite(Picture.filled(16, 40, 0xffff_0000), feet: at(8, 39))
  Character { sprite, feet: at(30, 55), side: :enemy }
}

fn main() {
  var scene = Scene(location())
  Console.print("{scene.picture.width}")
END
  for name in "$@"; do echo "$calls" | sed -n "s/^$name /  /p"; done
  echo '}'
}

# Proves, releases and runs such a game, in a project of its own.
release_game_with() {
  echo "a game with:" "$@"
  new_game
  game_with "$@" > src/main.stet
  quietly stet check --fix
  quietly stet prove --fresh
  quietly stet release
  quietly out/main
}
