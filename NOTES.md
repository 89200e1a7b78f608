# Notes

## Rules that must always hold
1. Scenery hides a character when the character's feet are behind its baseline at that position, and only then. In an editor's scene, that goes for a `buried` outline too.
2. An enemy or a neutral character leaves no pixels where it's hidden, not even a hole in somebody else's ghost, and has no rim but beside its solid pixels that are in view.
3. A hidden party member shows as a stippled ghost, and a ghost never covers someone who is in view.
4. After any changes, such as moving a character, shutting a door or taking a rim off, a draw gives exactly the picture that a fresh draw would.
5. Nobody shows through a crack between two outlines that share an edge.
6. Every contradictory baseline is reported, exactly as README.md defines them, and that goes for a door's outlines in every pose. Walls that just meet at a corner aren't reported.
7. Where an enemy or a neutral character is hidden, pointing and dragging answer as if it weren't in the scene.
8. Pointing, dragging and exposure follow README.md's rules for the scene as it stands, whatever calls came before, whoever has a rim, and whether or not it has been drawn. Asking changes no picture, nor the areas that any draw returns.
9. A game that imports the package can be proved and released, whichever of its calls it uses.
10. A scene's memory goes by what's in it, and not by how many frames it has drawn.

## Other rules
- What's inside an outline goes by the even-odd rule. A pixel whose center is on an edge goes to the right of that edge.
- Moving or replacing a character doesn't change who is on top when feet are in the same row.
- A sprite's or a patch's partly clear pixels are blended with what's under them. The painting may be partly clear too, and then counts by its own alpha.
- In the search for crossings, each pose of a door is compared with all other scenery, including every pose of the other doors.
- Only an outline's own corners excuse it from being `buried`, and not those of its holes. A corner on the painting's top edge isn't above it.
- Outlines that contradict themselves are reported first, and then crossings. Both go in the order of the location's outlines, and then of its doors, each from shut to open.
- Pointing goes by a door's outline even where its patch is clear or faint, and the painting's own alpha makes no difference to any answer.
- Taking the rim off a character that has none, or giving it the very color that it has, succeeds and draws nothing again.
