# Notes

## Open questions
None.

## Rules that must always hold
1. Scenery hides a character when the character's feet are behind its baseline at that position, and only then.
2. A hidden enemy leaves no pixels at all, not even a hole in somebody else's ghost, nor a rim around a sprite that's all hidden.
3. A hidden party member shows as a stippled ghost, and a ghost never covers someone who is in plain view.
4. Moving a character or shutting a door gives exactly the picture that a fresh draw would.
5. Nobody shows through a crack between two outlines that share an edge.
6. Every contradictory baseline is reported, and walls that just meet at a corner are not.
7. An outline is reported as `buried` exactly when less than a tenth of its pixels in the painting have their centers above its baseline, unless it has a corner above both that baseline and the painting's top edge. This goes for a door's outlines too, in every pose.
8. Being `buried` changes no picture: in an editor's scene, such an outline hides by its baseline like any other.
9. Where an enemy or a neutral character is hidden, pointing and dragging answer as if it weren't in the scene.
10. Pointing, dragging and exposure follow README.md's rules for the scene as it stands, whatever calls came before, and whether or not it has been drawn.
11. Asking any of those changes no picture, nor the areas that any draw returns.
12. Once a rim is taken off, the next draw leaves no trace of it.
13. A rim changes no answer to pointing, dragging or exposure.
14. An enemy or a neutral character shows no rim but beside its solid pixels that are in view.
15. A game that imports the package can be proved and released, whichever of its calls it uses.
16. A scene's memory goes by what's in it, and not by how many frames it has drawn.

## Other rules
- "Hidden" goes pixel by pixel, and means hidden by scenery.
- A baseline carries on level from its ends, but crosses another only between the ends of both. So a baseline of one point never crosses.
- There are four kinds of contradiction: `no_baseline`, `doubles_back`, `buried` and `crossing`. A wall in pieces isn't checked, and an outline with no corners is accepted.
- An id is only good in the scene that gave it, and another scene needn't refuse it.
- Patches go in the order of their doors, whichever is nearer.
- Feet that are exactly on a baseline are in front of it.
- An outline has the pixels whose centers are inside it, by the even-odd rule. A center on an edge goes to the right of that edge.
- Characters are drawn in the order of their feet's rows, whatever the baselines say. In a tie, the one that was added later is on top, and moving or replacing a character doesn't change that.
- A neutral character has no ghost, like an enemy.
- A ghost has the pixels where x + y is even in the painting, so the stipple doesn't move with the character.
- A sprite's or a patch's partly clear pixels are blended with what's under them. The painting may be partly clear too, and then counts by its own alpha.
- Baselines only cross if each is at least two rows nearer than the other somewhere, in columns where both were drawn and the outlines share a pixel of the painting.
- Two poses of one door never contradict each other. Each pose is compared with all other scenery, including every pose of the other doors.
- Only an outline's own corners excuse it from being `buried`, and not those of its holes. A corner on the painting's top edge isn't above it.
- Outlines that contradict themselves are reported first, and then crossings. Both go in the order of the location's outlines, and then of its doors, each from shut to open.
- Pointing goes by a door's outline even where its patch is clear or faint, and the painting's own alpha makes no difference to any answer.
- Taking the rim off a character that has none, or giving it the very color that it has, succeeds and draws nothing again.
