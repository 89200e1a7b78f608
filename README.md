# scenery

This is a Stet package for modders of games in which each location is painted as one flat, isometric picture. It draws characters into that painting, so that they can walk behind its pillars, arches and doors.

You trace an outline around each piece of scenery, and give it a baseline where it meets the ground. The outline then hides any character whose feet are behind that baseline. A hidden party member is drawn as a stippled ghost, and a hidden enemy leaves nothing. The package also reports baselines that contradict each other, tells you what the player is pointing at, and draws colored rims around characters.

The rules for drawing, pointing and reporting are [proved](#whats-proved). Loading a location, blending, speed and memory are [only tested](#whats-only-tested). Read the [limits](#limits) before you make much art.

## Drawing a character behind scenery
Make a project, and add the package to it. FOLDER is the folder that this file is in.

```sh
stet new game tool empty
cd game
stet add FOLDER mods/scenery
```

Save this as src/main.stet, and run it with `stet run src/main.stet`. It puts a red orc behind a pillar, and then walks it out in front.

```stet
import mods/scenery { Character, Location, Outline, Picture, Point, Scene, Sprite }

fn at(x: Int, y: Int) -> Point { Point { x, y } }

fn main() {
  // Colors are 0xAARRGGBB. For pixels from a file, use Picture.of(width, height, pixels).
  painting = Picture.filled(320, 200, 0xff40_6040)
  corners: List<Point> = [at(100, 20), at(120, 20), at(120, 110), at(100, 110)]
  pillar = Outline { name: "pillar", corners, baseline: [at(100, 110), at(120, 110)] }

  // This fails with a list of the contradictory baselines, if there are any.
  var scene = Scene(Location { painting, outlines: [pillar] })

  sprite = Sprite(Picture.filled(16, 40, 0xffff_0000), feet: at(8, 39))
  orc = scene.add(Character { sprite, feet: at(110, 100), side: :enemy })
  scene.draw()
  Console.print(scene.picture.color_at(110, 90).hex(8))  // ff406040: it's behind the pillar.

  scene.move(orc, at(110, 115))
  scene.draw()
  Console.print(scene.picture.color_at(110, 90).hex(8))  // ffff0000: now it's in front.
}
```

A game does the same in each frame: it moves its characters, calls `draw`, and copies `scene.picture` to the screen.

demo/ is a larger example to copy, with an arch, a swinging gate and ghosts. In the package's folder, `stet build demo/main.stet -o tmp/demo && tmp/demo` saves four moments of it as courtyard.bmp.

## Tracing a location
A `Location` has a painting, its outlines and its doors. In all of them, x grows to the right and y grows downward, toward the viewer.

- **An outline** is a polygon, with `holes` for openings such as an arch's. Its corners are on the corners of pixels, and may be outside the painting. One with no corners is accepted, and hides nobody.
- **A baseline** has one or more points, from left to right or from right to left, and carries on level from its ends. Use one point for a pillar, or for a door that's seen edge on. Feet that are above the baseline in their own column are behind it, and feet that are exactly on it are in front.
- **A door** has a pose for each position: shut, open, and any that it swings through. Each pose has its own outlines, and may have a patch, which is a picture to lay on the painting. Crop the patch to the door, and leave it clear where painted scenery is in front of the door. Where two doors' patches overlap, the later door is on top, so list the nearer one last.

An outline is **standing** if it's one of the location's own, or belongs to the pose that its door is in. Only standing outlines hide anyone.

## Using a scene
| Call | What it does |
|-|-|
| `Scene(location)` | It prepares a location, or fails with all of its contradictions. |
| `Scene.despite_contradictions(location)` | It returns both a scene and the contradictions, for an editor. An outline whose baseline is missing or doubles back hides nobody. |
| `add`, `move`, `replace`, `remove`, `character` | These manage the characters. `replace` changes a sprite or a side. |
| `set_door(name, state)`, `door(name)` | These set and read a door's pose. A door is `:shut`, as it starts, or `:swinging(n)` or `:open`. |
| `draw()` | It brings `scene.picture` up to date, and returns the rectangles that it drew again. |
| `target_at(pixel)` | It says what the player is pointing at. |
| `characters_in(corner, opposite)` | It lists the characters who show in a dragged box. |
| `exposure(who)` | It says how much of a character is in view, and where it shows. |
| `set_rim(who, color)` | It gives a character a rim or changes its color. `set_rim(who, none)` takes the rim off. |

Hiding goes pixel by pixel. A character's pixel is **hidden** if a standing outline has it and the character's feet are behind that outline's baseline. Otherwise it's **in view**. So the part of an enemy that sticks out from behind a pillar is drawn.

A character's side is `:party`, `:neutral` or `:enemy`. The hidden part of a party member is its **ghost**, which is stippled: it only has the pixels where x + y is even in the painting. The hidden part of anyone else isn't drawn.

Characters are drawn in the order of their feet's rows, and in a tie the one that was added later is on top. All ghosts go under whoever is in view.

## When baselines contradict
`Scene(location)` refuses a location that has any of these faults, and lists them all.

| Contradiction | What's wrong |
|-|-|
| `no_baseline` | The baseline has no points. |
| `doubles_back` | It turns around or runs straight up, so one column has two heights. |
| `buried` | Less than a tenth of the outline's pixels are above its baseline, as when that was traced near a wall's top. Exactly a tenth is accepted. |
| `crossing` | Two outlines overlap in the painting, and each is at least two rows in front of the other somewhere in the overlap. Only the columns between the ends of both baselines count, so a baseline of one point never crosses. Two poses of one door aren't compared with each other. If the walls really do cross, split one there, and end both of its baselines at the crossing. |

A report gives each outline as an `OutlineName`, which has its `name` and, for a door's outline, an `owner`. That has the `door` and the `pose`, which an editor can pass to `set_door` to show what's wrong. A message gives them as "leaf (gate, shut)", "leaf (gate, swinging 0)" or "leaf (gate, open)".

For `buried`, a pixel is above the baseline if its center is, and a center on the line isn't. Only pixels in the painting and outside the holes count, so an outline with none is never `buried`. Nor is one with a corner that's above both the painting's top edge and its own baseline, since the part that stands up is out of sight.

## Pointing, dragging and exposure
This sample handles a click.

```stet
import mods/scenery { CharacterId, Point, Scene }

fn click(edit scene: Scene, edit selected: List<CharacterId>, pixel: Point) {
  match scene.target_at(pixel) {
    :character(who) if scene.character(who)?.side == :enemy => Console.print("Attack!")
    :character(who) | :ghost(who) => selected = [who]
    :door(name) => scene.set_door(name, if scene.door(name) == :shut { :open } else { :shut })
    :scenery(name) => Console.print("That's the {name}.")
    :ground => for who in selected {
      // Someone may have been removed since they were selected.
      if scene.character(who) is not none { scene.move(who, pixel) }
    }
    :nothing => {}
  }
}
```

The answers are about the scene as it stands, as the next draw would paint it. You needn't draw first, even after moving someone or opening a door. Asking changes no picture, nor the areas that a draw returns.

A pixel of a sprite or a patch is **solid** if its alpha is at least 128 and it's inside the painting. Only solid pixels count here, so a faint shadow catches no clicks. A character's solid pixel **shows** if it's in view or belongs to a party member, so the gaps in a ghost's stipple show too. Other characters make no difference to whether a pixel is in view or shows.

**`target_at(pixel)`** returns a `Target`, which is the first of these that applies:

1. `:nothing`, if the pixel is outside the painting.
2. `:character(id)`, for one who has a solid pixel in view there. Of several, it's the one that's drawn on top.
3. `:ghost(id)`, for a party member who shows there. Again it's the one on top.
4. `:door(name)`, for a door whose present patch is solid there. Of several, it's the one on top.
5. The nearest standing outline that has the pixel. A door's outline gives `:door(name)`, with the door's name, and any other gives `:scenery(name)`, with its own.
6. `:ground`.

The nearest outline is the one whose baseline has the greatest y in that column, taken as for feet there, and rounded up to a whole row. In a tie, the later one wins, in the order of the location's outlines and then of its doors' outlines. In an editor's scene, an outline whose baseline is missing or doubles back is never the answer, and a `buried` one is like any other.

**`characters_in(corner, opposite)`** lists each character who has a pixel that shows in the box. Both corners are in the box. They can come in any order, and may be outside the painting. Each character comes once, from the one that's drawn on top to the one at the back, ghost or not. That goes by the feet's rows, and in a tie the one that was added later is first.

**`exposure(who)`** returns an `Exposure`, for judging cover or placing a health bar. `solid` counts the character's solid pixels, and `in_view` counts those of them that are in view. `bounds` is the smallest rectangle around those that show, or none if none does. Like a draw's areas, it doesn't include its right and bottom edges. It fails for a removed character, as `move` does.

## Rims
A rim is a colored line around a character. This sample puts a yellow rim on whoever is under the pointer, a green one on anyone else who is selected, and none on the rest. Call it just before each draw, with the same `selected` as `click` above.

```stet
import mods/scenery { CharacterId, Point, Scene }

// `rimmed` is whoever was given a rim last time, and starts empty.
fn hover(edit scene: Scene, edit rimmed: List<CharacterId>, selected: [CharacterId], pixel: Point) {
  hovered: CharacterId? = match scene.target_at(pixel) {
    :character(who) | :ghost(who) => who
    else => none
  }

  var now = copy selected
  if hovered is some(who) { now.push(who) }

  // Giving someone the rim that they already have draws nothing again.
  for who in rimmed + now {
    if scene.character(who) is none { continue }
    if hovered == who {
      scene.set_rim(who, 0xffff_ff00)
    } else if selected.has(who) {
      scene.set_rim(who, 0xff00_ff00)
    } else {
      scene.set_rim(who, none)
    }
  }

  rimmed = now
}
```

A character starts with no rim, and keeps the one it's given when it's moved or replaced. Any number of characters can have one. `set_rim` fails for a removed character, as `move` does.

- **The rim** is each pixel of the painting that isn't one of the character's solid pixels, but is directly left of, right of, above or below one. "Solid" means what it does for pointing, so a faint shadow gets no rim, and nor does a part that's outside the painting.
- **It's opaque,** whatever its color's alpha, and covers the character's own faint pixels.
- **It's drawn with its character,** in the same place in the order, so someone nearer covers it.
- **Scenery cuts it as it cuts the sprite,** by the character's feet. What's cut from a party member's rim is stippled, as part of the ghost.
- **It doesn't give away what's hidden.** An enemy's or a neutral character's rim grows only from its solid pixels that are in view. So a hand that sticks out gets a rim, and the hidden body doesn't, even where its rim would stick out from the scenery.
- **It changes no answer** to pointing, dragging or exposure. Once it's taken off, the next draw leaves no trace of it.

## Limits
### In the picture
- **Only scenery hides anyone.** For stealth or fog of war, take the character out of the scene.
- **Baselines don't change the order of characters.** So someone behind a low slanting fence can cover, above it, someone who is in front of it.
- **The stipple is fixed to the painting.** So the ghost of a sprite that's dithered like a chessboard, or of a rim along a 45° edge, comes and goes as the character walks.

### In tracing
- **A wall in pieces isn't checked.** If you trace one wall in pieces, give each piece the whole wall's baseline. Otherwise someone just in front of a slanting wall can lose an arm at a seam.
- **Not every wrong baseline is reported.** One that runs halfway up a wall is accepted, and so is one that runs just under a top that's partly beyond the painting's top edge.
- **Some low scenery is refused as `buried`,** such as a wide dais with its baseline along the back. To get round that, trace only the part that stands above the baseline.

### In time and memory
- **A scene keeps two copies of the painting.** Its memory doesn't grow with the frames that it draws.
- **A patch keeps its clear pixels,** so crop it to its door. On a painting of 5120 by 3840, each patch that's as large as the painting takes about 80 MB.
- **A huge dithered sprite is slow among many outlines, and an evenly translucent one isn't.** In the benchmark's town, a moving sprite of 1920 by 1080 takes about 0.2 s a frame if it's dithered, and about 4 ms if it's evenly translucent.
- **Many long slanting walls are slow to load,** since loading compares each pair of outlines whose bounding boxes overlap. If each runs right across a painting of 5120 by 3840, then 300 take about 1 s, and 1,000 take 11 s. A slanting baseline with a point in every column adds about 5 ms to an outline that fills that painting.

### In ids and numbers
- **An id is only good in the scene that gave it.** In another, it may silently mean someone else.
- **Coordinates go up to 100,000,000 either way.** That, a picture's size and the indexes that aren't proved are checked at run time, and panic if they're wrong. For numbers from a file, use `Point.of` and `Picture.of`, which return none instead.

## Speed
A draw only works on the 16-pixel tiles that changed. The benchmark in bench/ has a town with a painting of 5120 by 3840, 3,000 outlines and sprites of 48 by 80. On one core it loads in about 50 ms.

A frame takes 0.03 ms when six characters walk, and 7 to 10 ms when a thousand do. Among that thousand, it takes under 0.1 ms when six with rims walk, and 15 to 20 ms when all have rims and walk. Pointing and exposure each take under 0.01 ms there, and a drag over the whole painting takes about 0.6 ms, whether or not the scene has been drawn.

## What's proved
These hold for any scene, after any calls in any order, provided that the calls return. They start from the painting, outlines and patches that the scene holds. Loading those from your location is only tested, as the next section says.

- **A draw gives the picture that a fresh draw would.** Each pixel is the painting, then the doors' patches, then the ghosts, and then the characters in view, from back to front. Each character is drawn with its present rim, so a rim that was taken off leaves no trace. The areas that `draw` returns are inside the picture, don't overlap, and include every pixel that changed. `View.color` in src/view.stet is the definition.
- **Scenery hides just what it should.** A pixel of a character or its rim is hidden exactly when it's in a standing outline, and the character's feet are behind that outline's baseline. The standing outlines are the fixed ones, and those of each door's present pose. The feet are compared with the baseline in their own column, with no rounding.
- **A hidden enemy or neutral character leaves nothing.** Where it's hidden, the picture is the same as if it weren't in the scene. Its rim is only drawn beside its solid pixels that are in view, and anywhere else the picture is the same as if it had no rim.
- **A hidden party member is a stippled ghost,** and no ghost changes a pixel where someone opaque or a rim is in view.
- **Each call does what it's asked.** `add`, `move`, `replace`, `remove`, `set_rim` and `set_door` change just that one character or door. They fail only if the character, door or pose doesn't exist. A character starts with no rim, and only `set_rim` changes that.
- **Pointing, dragging and exposure follow the rules above exactly,** whether or not the scene has been drawn. src/proofs/pointing.stet and `Exposure.describes` in src/showing.stet are the definitions. The three calls can only read the scene, so asking changes nothing.
- **The mouse gives nobody away.** Pointing at a hidden part of an enemy or a neutral character gives the same answer as if it had been removed. So does dragging a box that has only hidden parts of it.
- **A rim changes no answer.** Pointing, dragging and exposure give the same answers after `set_rim` as before it.
- **An outline has just the pixels whose centers are inside it** and outside its holes. If a polygon is cut in two along one straight edge, each of its pixels is in one half or the other, so there's no crack.
- **The checks for contradictions follow their table, and its note on `buried`, exactly.** Every such contradiction is reported, and nothing else is. An outline whose baseline is missing or doubles back isn't checked any further.

## What's only tested
- **Loading a location.** Tests check that `Scene(location)` takes in the painting and every outline and patch, each in the right place and with the right door and pose. They also check that it keeps their order, which settles a tie in pointing, and that it passes on every report.
- **That a removed character's id is never given to a new one.**
- **The details of the reports:** their order and wording, that a door's outline is given its own door and pose, that none is repeated, which point `doubles_back` names, and that `crossing` names the first columns.
- **Blending.** The proofs use the code's own `blend`, and only know that an opaque pixel replaces what's under it, and that a clear pixel's color is never mixed in. Tests compare the rest with plain arithmetic, on opaque and partly clear paintings.
- **That loading, drawing and asking do little work,** and that no call panics or runs forever.
- **That memory doesn't grow.** Random games run under a limit (tests/memory.tests), and a cloud of 640 by 480 drifts over a thousand characters for 1,200 frames in about 10 MB (test/cloud.stet).
- **That a game can be proved and released.** Scripts do that in a new project, with the first sample above and with every call. slow/each_call.sh tries other sets of calls.
- **That the `click` and `hover` samples work together,** in random games (test/samples.sh).
- **That a tenth is enough to catch a slip of the hand.** Random walls of 40 to 79 pixels in height, with each point of the baseline up to 2 pixels off, load by their foot and are refused by their top.
- **That a seam of several edges has no crack.**

Random scenes go through random moves, changes of rim and door swings, and each frame is compared with a slow renderer that draws every pixel afresh (tests/models/renderer.tests). Their reports are compared with a search of every pair of outlines and every pixel (tests/models/reports.tests), and their answers to the three questions with ones worked out a pixel at a time (tests/models/answers.tests). Those scenes have doors, and baselines that are missing or double back.
