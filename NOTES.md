# Notes

## Open questions
- **What is a "hidden" character?** It's taken pixel by pixel, and to mean hidden by scenery. The part of an enemy that sticks out from behind a pillar is drawn, and only the covered part of a party member is a ghost. A game with stealth or fog of war takes the character out of the scene.
- **Where is a baseline, for feet that are beyond its ends?** It carries on level from each end. If it just stopped, a character behind a pillar and a little to one side would have an arm drawn over it.
- **Which baselines are contradictory?** One that is missing or gives two heights for one column, one that has less than a tenth of its outline above it, and two that cross where their outlines overlap.
- **Should baselines cross beyond their ends?** They don't, or walls that were traced too wide would be reported at the corners of rooms. So a level wall with a baseline of one point is never reported, though it is with two points, and draws the same.
- **Should a wall in pieces be checked?** If each piece has only its own stretch of a slanting baseline, someone just in front of a seam loses an arm to the next piece, and nothing is reported. README.md says to give each piece the whole baseline.
- **Should an id from another scene be refused?** It may mean one of this scene's characters, so removing a hero by its id from the last location can remove an orc. Refusing it needs each scene to have a number of its own, from the caller or from a port.
- **Should baselines order doors and characters too?** Overlapping patches go in the order of their doors, whichever is nearer. Characters go by their feet's rows, so someone behind a low slanting fence can cover, above it, someone who is in front of it.

## Rules that must always hold
1. Scenery hides a character when the character's feet are behind its baseline at that position, and only then.
2. A hidden enemy leaves no pixels at all, not even a hole in somebody else's ghost.
3. A hidden party member shows as a stippled ghost, and a ghost never covers someone who is in plain view.
4. Moving a character or shutting a door gives exactly the picture that a fresh draw would.
5. Nobody shows through a crack between two outlines that share an edge.
6. Every contradictory baseline is reported, and walls that just meet at a corner are not.
7. An outline is reported as `buried` exactly when less than a tenth of its pixels in the painting have their centers above its baseline, unless it has a corner above both that baseline and the painting's top edge. This goes for a door's outlines too, in every pose.
8. Being `buried` changes no picture: in an editor's scene, such an outline hides by its baseline like any other.

## Other rules
- Feet that are exactly on a baseline are in front of it.
- An outline has the pixels whose centers are inside it, by the even-odd rule. A center on an edge goes to the right of that edge.
- Characters are drawn in the order of their feet's rows. In a tie, the one that was added later is on top, and moving or replacing a character doesn't change that.
- A neutral character has no ghost, like an enemy.
- A ghost has the pixels where x + y is even in the painting, so the stipple doesn't move with the character.
- A sprite's or a patch's partly clear pixels are blended with what's under them. The painting may be partly clear too, and then counts by its own alpha.
- Baselines only cross if each is at least two rows nearer than the other somewhere, in columns where both were drawn and the outlines share a pixel of the painting.
- Two poses of one door never contradict each other. Each pose is compared with all other scenery, including every pose of the other doors.
- Only an outline's own corners excuse it from being `buried`, and not those of its holes. A corner on the painting's top edge isn't above it.
- Outlines that contradict themselves are reported first, and then crossings. Both go in the order of the location's outlines, and then of its doors, each from shut to open.
