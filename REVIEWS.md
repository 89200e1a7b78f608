# Reviews

## 2027-01-09, at 8cb6500: no bug found

### What I tried
All of it went through a program outside the project that imports the package.

- 20,000 random games of 70 calls each, against a model that I wrote in Python with exact fractions. Every report, picture (265,000 draws), returned area, failure and answer to the three questions agreed. They had rims, doors, holes, faint pixels, partly clear and empty paintings, tied feet, removed ids, poses that don't exist, and coordinates of 100,000,000.
- README.md's three samples, the demo's picture, and the benchmark. A frame in which six with rims walk took 0.08 ms.
- Large scenes on 5120 by 3840: 100,000 characters with rims, a dithered patch over the whole painting, a door of 10,000 outlines, a wall in 640 pieces, 1,280 tall holes, and 1,000 outlines on one spot. No load or frame took over 2 s. Paintings of 100,000,000 by 1 and by 0 work too.
- A removed id stayed dead through 20 million more adds and removes.

### For the owner to decide
These follow README.md or NOTES.md, so they aren't bugs, but each could hurt a user. Unless it says otherwise, the painting is 160 by 160, a sprite is opaque and 16 by 40 with its feet at (8, 39), and "pillar" and "wall" are those of the rim ticket.

1. **One faint pixel lets a rim give away a hidden enemy.** An enemy with a rim at (118, 120) is all behind the pillar, and draws nothing. Add one pixel of alpha 1 to its sprite, at (16, 39), and 80 pixels of rim appear down both sides of the pillar. Its exposure is still 0 of 640, and a drag doesn't list it. A shadow does the same: with two rows of alpha 64 under the sprite, an enemy at (40, 99) leaves a line of 16 along the wall's foot. Should it take a solid pixel in view to show a rim? This goes with the open question in NOTES.md.
2. **A ghost's rim blinks along a 45° edge.** All of the rim there is on one color of the stipple's chessboard. A party member whose sprite is a diamond of 21 by 21, with its feet at (10, 20), has no rim behind the wall at (60, 80), 44 pixels of it at (61, 80), and none at (62, 80).
3. **Someone behind a low slanting fence covers someone in front of it.** The fence is 10 high, on the baseline (0, 60), (160, 140). A party member at (70, 96) is in front of it, and an enemy at (78, 98) is behind it. The enemy is drawn on top at (74, 70), and a click there finds the enemy.
4. **A wall in pieces cuts someone who is in front of it, with no report.** Make that fence 60 high, and split it at x = 80, giving each piece its own part of the baseline. An enemy at (75, 99) loses 120 of its 640 pixels. With the wall in one piece, it loses none.
5. **Two wrong baselines load with no report, and leave an enemy in full view.** One is the wall's, traced halfway up at y = 60, with the enemy at (40, 90). The other is (0, -9), (140, 61), just under the top of the outline (0, -10), (140, 60), (140, 140), (0, 70), with the enemy at (80, 90).
6. **Low scenery can be refused.** A dais from (20, 60) to (140, 100), with its baseline along the back at y = 63, is `buried`.
7. **An id from another scene silently means someone else.** Given the first id of one scene, `remove` on another took out that scene's first character. A game that keeps its selection across a change of location could do this.
8. **Loading grows by the square of the number of long slanting walls.** Right across 5120 by 3840, 300 took 1 s, 1,000 took 11 s and 2,000 took 46 s.

Also, README.md's `click` sample fails with `NoSuchCharacter` on a click on the ground, if whoever is selected has been removed. The `hover` sample checks for that.
