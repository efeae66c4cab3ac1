# The Stilt Tournament

Four colonies of honeypot ants share a patch of desert, and settle their borders without a fight. Rivals pair off, stand tall and circle each other. No ant can count, so each guesses the enemy's strength from how long she waits for a free opponent. Then she stays, runs for help or retreats. The border moves toward the side that feels the more outnumbered, and leaves bands of color on the sand.

The guesses can be badly wrong. An ant behind a stone goes uncounted, so at a narrow gap a small crowd can hold off one that's twice its size. A board beside each tournament sets the true numbers against the guesses.

- **Drop food.** Posturing costs honey, and a colony that has none loses its crowds.
- **Lay and lift stones.** Drag to build a wall, and leave a gap for a losing side to hold.
- **Follow an ant,** and see her waits, her guess and the truth.
- Zoom, pause, fast forward, or start a new desert. The **?** button explains the marks and the keys.

It's written in Stet, and needs a browser that has WebGPU.

    stet run      # serves it at http://127.0.0.1:8080
    stet prove    # proves the claims
    stet test     # runs the tests, some of them in Chromium

## The rules

### Proved
The ants' duties, their tallies and the food are kept in whole numbers, in a `Roster` (site/src/rules). Other code can change one only through its methods, and these hold for any calls to them:

- **A display pairs exactly two ants, from different colonies.** Each is the other's only rival. Any two called ants of different colonies can pair, unless one is displaying already.
- **Nobody dies.** No method adds or removes an ant, or changes her colony. When a display ends, both ants are as they were during it, and free again.
- **An ant's estimate uses only her own encounters and waiting time.** She's called with an empty tally. It changes only by a tick of her own waiting or an encounter of her own, and her estimate is worked out from it alone. A longer wait never makes the enemy seem stronger, and her verdict is to stay whenever she thinks her side is at least as large.
- **A called ant gathers nothing until she's released.** She can neither pick up a drop nor deliver one, and she can't be released in the middle of a display.
- **No food is made or lost.** Every drop that has been supplied is in a pile, on an ant, in a colony's honey or eaten.

### Only tested
The proofs don't cover when those methods are called, or anything that has a position or a color. These have tests:

- An ant acts on her verdict. A runner brings back up to three more, and a colony calls no more than three ants in five.
- An ant who's hidden by a stone isn't challenged, and her wait doesn't run.
- Even sides are judged about even, on average. Against twice its number, a side loses ground on open sand, and keeps it at a narrow gap.
- The border moves by what the ants believe, even when that's wrong.
- While a viewer drops food and moves stones at random, no ant goes missing, is ever inside a stone or leaves the field, and each colony keeps its nest.
- The picture has the sand, bands, stones, shadows, nests, honeypots, nectar, ants, rings, dials and streaks in the right places, and the page's figures match the world. It's drawn again if the GPU is lost. The height of the stilts and the nest's alarm are tested only as far as what's handed to the shaders, and the grass and pebbles aren't tested.

It has been drawn only by Chromium's software GPU, so its frame rate on a real one hasn't been measured.

## Choices that the brief left open
- A colony's size is fixed: Coral has 165 ants, Indigo 115, Saffron 90 and Teal 60. Honey decides how many of them can stay at a border.
- An ant is also released when she tires, or when her tournament ends or is walled off. One who's called with a drop in her jaws keeps it until then.
- A border that nobody contests creeps back toward halfway. That is measured by the walk from each nest, so moving a stone can shift a border at once. The sand right around a nest can't be taken.
- A new desert has an invented past, so its oldest bands weren't made by ants. It then runs for 24 seconds before it's shown. The first desert is always the same one.
- The page starts paused if the device asks for less motion.

## The code
It's all in site/src.

| | |
|-|-|
| rules/ | The proved part: an ant's tally, the roster and the food stores |
| ground/ | The field, its stones, routes around them, and who holds which sand |
| life/ | What ants do: foraging, quarrels, the muster, tournaments and displays |
| world.stet | Steps all of that, 30 times a second. hand.stet changes it for the viewer, and report.stet and portrait.stet read it |
| draw/ | The shaders. There are no images or meshes |
| page/, app.stet | The frame loop, the tools and the panels |

The page uses Stet's look, icons, dialog, toasts, tooltips, shortcuts and extra/gestures. It leaves out extra/zoomable, which enlarges a finished picture and takes every drag, where this one is drawn afresh at each zoom and a drag may be laying stones. It leaves out extra/data_table too, since the standings are a legend of four items in the top bar and not a table.
