# Reviews

## 2027-01-09, at 8cb6500: no bug found

### What I tried
All of it went through a program outside the project that imports the package.

- 20,000 random games of 70 calls each, against a model that I wrote in Python with exact fractions. Every report, picture (265,000 draws), returned area, failure and answer to the three questions agreed. They had rims, doors, holes, faint pixels, partly clear and empty paintings, tied feet, removed ids, poses that don't exist, and coordinates of 100,000,000.
- README.md's three samples, the demo's picture, and the benchmark. A frame in which six with rims walk took 0.08 ms.
- Large scenes on 5120 by 3840: 100,000 characters with rims, a dithered patch over the whole painting, a door of 10,000 outlines, a wall in 640 pieces, 1,280 tall holes, and 1,000 outlines on one spot. No load or frame took over 2 s. Paintings of 100,000,000 by 1 and by 0 work too.
- A removed id stayed dead through 20 million more adds and removes.

### For the owner to decide
These follow README.md or NOTES.md, so they aren't bugs, but each could hurt a user. Unless it says otherwise, the painting is 160 by 160, a sprite is opaque and 16 by 40 with its feet at (8, 39), and "pillar" and "wall" are those of the rim ticket.

1. **One faint pixel lets a rim give away a hidden enemy.** An enemy with a rim at (118, 120) is all behind the pillar, and draws nothing. Add one pixel of alpha 1 to its sprite, at (16, 39), and 80 pixels of rim appear down both sides of the pillar. Its exposure is still 0 of 640, and a drag doesn't list it. A shadow does the same: with two rows of alpha 64 under the sprite, an enemy at (40, 99) leaves a line of 16 along the wall's foot. Should it take a solid pixel in view to show a rim? This goes with the open question in NOTES.md.
2. **A ghost's rim blinks along a 45° edge.** All of the rim there is on one color of the stipple's chessboard. A party member whose sprite is a diamond of 21 by 21, with its feet at (10, 20), has no rim behind the wall at (60, 80), 44 pixels of it at (61, 80), and none at (62, 80).
3. **Someone behind a low slanting fence covers someone in front of it.** The fence is 10 high, on the baseline (0, 60), (160, 140). A party member at (70, 96) is in front of it, and an enemy at (78, 98) is behind it. The enemy is drawn on top at (74, 70), and a click there finds the enemy.
4. **A wall in pieces cuts someone who is in front of it, with no report.** Make that fence 60 high, and split it at x = 80, giving each piece its own part of the baseline. An enemy at (75, 99) loses 120 of its 640 pixels. With the wall in one piece, it loses none.
5. **Two wrong baselines load with no report, and leave an enemy in full view.** One is the wall's, traced halfway up at y = 60, with the enemy at (40, 90). The other is (0, -9), (140, 61), just under the top of the outline (0, -10), (140, 60), (140, 140), (0, 70), with the enemy at (80, 90).
6. **Low scenery can be refused.** A dais from (20, 60) to (140, 100), with its baseline along the back at y = 63, is `buried`.
7. **An id from another scene silently means someone else.** Given the first id of one scene, `remove` on another took out that scene's first character. A game that keeps its selection across a change of location could do this.
8. **Loading grows by the square of the number of long slanting walls.** Right across 5120 by 3840, 300 took 1 s, 1,000 took 11 s and 2,000 took 46 s.

Also, README.md's `click` sample fails with `NoSuchCharacter` on a click on the ground, if whoever is selected has been removed. The `hover` sample checks for that.

## 2027-01-09, at 48646f5: two bugs

### What I tried
The last review checked the answers, so I looked at what else a game needs. All of it went through programs outside the project that import the package.

- Testing, running, proving and releasing such a program.
- Memory over thousands of frames, and over 300 changes of location. Large dithered sprites among ordinary ones.
- Blending, through `draw`, for every pair of alphas and every pair of channel values. All 4,294,967,296 pixels were rounded to the nearest.
- Eight tasks that share one sprite, each with its own scene. Copying a scene and going back to the copy. Replacing a character by what `character` returns.
- Sprites and patches with no width, no height or only clear pixels, odd names for doors, the largest and smallest pose numbers, and walls that overshoot a corner.

I didn't try it in a browser.

### Bugs
1. **A program that draws a scene can't be released.**
   - Input: in a new project from `stet new game tool`, run `stet add FOLDER mods/scenery`. Empty src/ and test/, save README.md's first sample as src/main.stet, and run `stet release`.
   - Right answer: a release in out/. SPEC.md asks for a package that other programs import, and this is how they ship. The same steps pass with the package as it was at 1c590d1, before rims.
   - What it did: it built nothing, and ended with `release: FAILED: the claim at deps/mods.scenery/src/proofs/view.stet:68 isn't proved.` `stet prove` fails there too. So does a release with `--fresh --thorough`, one with this project's proofs/found/ copied in, and one of a program that only loads a blank painting, draws it and prints a pixel. Without its calls of `draw`, the sample is released.
   - It doesn't show from inside this project, where `stet prove --thorough`, `stet release` and a release of the demo all pass. In the game, `stet run`, `stet test` and `stet prove deps` pass.
2. **One large dithered sprite makes a scene grow by 2 MB a frame, to 2 GB.**
   - Input: the painting is 640 by 480. A pillar is the box (300, 100) to (320, 400), with the baseline (310, 400). Add a neutral cloud at (320, 240), whose sprite is 640 by 480, opaque where x + y is even and otherwise clear, with its feet at (320, 240). Then add 1,000 enemies at (300, 200), with one opaque sprite of 16 by 40, whose feet are at (8, 39). In each frame, move everyone one pixel, right and left by turns, and draw.
   - Right answer: about the 11 MB that the program has after its first draw, since nothing is added and the same two pictures repeat. It stays at 11 MB if the cloud stands still, and at 13 MB if the enemies do.
   - What it did: it had 620 MB after 300 frames, and 2,050 MB after 1,200, which is 20 seconds of play. It still had that 100 frames after the cloud was removed.
   - With 100 enemies it reaches 210 MB, and with a cloud of 200 by 200, 260 MB. In a town like the benchmark's, where a thousand walk, the large cloud takes the program from 170 MB to 2,190 MB. With an evenly translucent one it stops at 200 MB.

### For the owner to decide
None of these breaks a stated rule. The painting, the sprite and "wall" are as in the last review, unless it says otherwise.

1. **README.md's `hover` sample takes off a selection's rim.** Give a party member at (40, 110) a green rim, and pass the pointer over it and away. Its 112 green pixels turn yellow, and then go for good. The ticket wants rims for both jobs, and a game can't ask what rim a character has, in order to put it back.
2. **A dithered party member can have no ghost at all.** Its sprite is opaque just where x + y is even. Behind the wall it has no pixels at (60, 80), 320 at (61, 80), and none at (62, 80). This is the last review's blinking rim, for the whole body.
3. **A huge dithered sprite is slow among many outlines.** In a town like the benchmark's, with its feet in the middle, a moving one of 1920 by 1080 takes 0.2 s a frame, and one of 5120 by 3840 takes 19 s. Evenly translucent, they take 4 ms and 0.12 s.
4. **A report doesn't name the door or the pose.** Two doors have six poses in all, each with an outline named "leaf", and two of those are buried. The message is "less than a tenth of leaf is above its baseline", twice. The demo also gives one name to the outlines of all its gate's poses.
5. **A patch keeps its clear pixels.** The demo makes each patch as large as the painting. On 5120 by 3840, five doors of 40 by 80 that are made that way, with three poses each, hold 1.3 GB, and 2.6 GB while they load.
