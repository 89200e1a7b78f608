# Notes

## Open questions
- **What is a "hidden" character?** It's taken pixel by pixel, and to mean hidden by scenery. The part of an enemy that sticks out from behind a pillar is drawn, and only the covered part of a party member is a ghost. A game with stealth or fog of war takes the character out of the scene.
- **Where is a baseline, for feet that are beyond its ends?** It carries on level from each end. If it just stopped, a character behind a pillar and a little to one side would have an arm drawn over it.
- **Which baselines are contradictory?** One that is missing or gives two heights for one column, one that has its whole outline beneath it, and two that cross where their outlines overlap.

## Rules that must always hold
1. Scenery hides a character when the character's feet are behind its baseline at that position, and only then.
2. A hidden enemy leaves no pixels at all, not even a hole in somebody else's ghost.
3. A hidden party member shows as a stippled ghost, and a ghost never covers someone who is in plain view.
4. Moving a character or shutting a door gives exactly the picture that a fresh draw would.
5. Nobody shows through a crack between two outlines that share an edge.
6. Every contradictory baseline is reported, and walls that just meet at a corner are not.
