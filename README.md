# The Stilt Tournament

Four colonies of honeypot ants share a patch of desert, and settle their borders without a fight. Rivals pair off, stand tall and circle each other. No ant can count, so each guesses the enemy's strength from how long she waits for a free opponent. Then she stays, runs for help or retreats. The border moves toward the side that feels the more outnumbered, and leaves bands of color on the sand.

The guesses can be badly wrong. An ant behind a stone goes uncounted, so at a narrow gap a small crowd can hold off one that's twice its size. A board beside each tournament sets the true numbers against the guesses.

- **Drop food,** and the foragers nearby turn and rush in. A colony grows on honey, and falls back when it runs out. Posturing costs honey too, and a colony that has none loses its crowds.
- **Lay and lift stones.** Drag to build a wall, and leave a gap for a losing side to hold.
- **Follow an ant,** and see her waits, her guess and the truth.
- Zoom, pause, fast forward, or start a new desert. The **?** button explains the marks and the keys.

It's written in Stet, and needs a browser that has WebGPU.

    stet run            # serves it at http://127.0.0.1:8080
    stet prove          # proves the claims
    stet test           # runs the tests, some of them in Chromium
    slow/full_house.sh  # plays the page up to 800 ants, which is too slow for `stet test`

## The rules

### Laying stones
An ant or a pile that a stone lands on goes to the nearest open sand on its own side. That's sand within ten units that it could have walked to before, in a line that's straight but for the bumps along a wall.

- If one of them would have no such sand, the stone is refused with a notice, and nothing moves. The rest of a drag is still laid.
- A tournament is shoved aside in the same way, but never keeps a stone out. With no sand on its own side, it goes to the nearest.
- Stones can still shut an ant in, even in a sliver of sand between two walls.

A drag lays or lifts stones along the pointer's way over the sand. If the view has moved under a resting pointer, its next move goes straight on from the sand that it last touched. Each reason for refusing a stone gets a notice of its own.

### Getting out of corners
An ant who's looking for food or scouting is stuck if she hasn't got seven units from one place in ten seconds. She then takes the way home, and gives way to nobody, until she has. A stuck scout gives up scouting. So neither stays within three units of one spot for 30 seconds, unless she's cut off.

### Food as a lure
When the viewer's handful lands, every forager with empty jaws who's within 15 units of it leaves what she's doing and goes for it, whatever her colony.

- The distance is her walk around stones, to where the handful comes to rest. If she has no way to it, she isn't drawn.
- She keeps to a pile that she's already going for if it's no farther, and she leaves alone one that's too deep in a rival's sand, even if she's cut off there.
- A called ant isn't drawn, since she gathers nothing until she's released. Nor is a sleeper. One who's on her way home to sleep is, and stays up.
- A handful does this once, in the tick after it's dropped, so while the world is paused the ants turn as play resumes. From then on it's an ordinary pile.
- Wild nectar and a refused handful turn nobody, and a desert in which no food is dropped plays out as it would without this rule.

### Following an ant
The view holds her in the middle, unless that would leave her or her rival behind her card or off the screen. Then it moves aside, even past the field's edge, and draws back if they wouldn't both fit. A board that would cover either of them, or lie under the card, is left out.

### Growing and falling back
Every desert begins with each colony at its **founding size**: Coral has 165 ants, Indigo 115, Saffron 90 and Teal 60. Every two seconds, each colony does at most one of these:

- **With at least 300 honey, it wakes a sleeper,** at no cost. If none is asleep, it spends 10 honey on an egg, unless its ants and eggs already come to 200. The egg hatches 20 seconds later, whatever the honey is then. A hatchling or a woken ant comes out of her nest as a forager with empty jaws.
- **With less than 50 honey, it sends a forager home to sleep,** if it has more awake than its founding size. She delivers any drop, and goes below. If she's called, cut off or lured on the way, she stays up. So she does if going below would leave fewer awake than the founding size, or more than three in five of them called.

Each awake ant beyond the founding size eats a drop every 40 seconds, on average, and a colony that has no honey owes nothing. A sleeper isn't drawn, eats nothing, and can't be met, called or counted.

Passing foragers join a tournament unfetched until their side has ten there, and one more for every whole four awake ants beyond the founding size. Size wins sand only through the crowds that it sends, and what the ants make of them.

### Proved
These hold as the world runs and as the viewer touches it, within the limits that follow the list.

- **A display pairs exactly two ants, from different colonies.** Each is the other's only rival. It starts only between two ants who are in the ranks of the same tournament, aren't hidden and have no opponent.
- **Nobody dies or changes colony.** Every ant stays in the world, awake or asleep.
- **Every ant beyond the first 430 hatched from one egg that her own colony paid for.** An egg costs 10 honey, and never hatches before it's 20 seconds old. No colony has more than 200 ants and eggs. A hatchling is a forager with empty jaws, and all of these rules cover her.
- **With 300 honey at its turn, a colony wakes one sleeper for nothing,** or if it has none, lays one egg if there's room. With less, its turn does neither. Its turn sends a forager home only with less than 50 honey, and more awake than its founding size.
- **A sleeper holds no food, and can't forage, be called or display.** Only an ant who's on her way home to sleep goes below, so a called ant never does before she's released.
- **No colony has fewer awake than its founding size,** and nobody goes below if that would leave more than three in five of the awake called.
- **An ant's estimate uses only her own encounters and waiting time.** She starts afresh each time that she's called. Her wait runs just while she's in the ranks, isn't hidden and has no opponent, up to a limit of 15 seconds. The only other thing that changes her estimate is a display of her own. A longer wait never makes the enemy seem stronger.
- **She runs for help or retreats only on her own estimate,** and never while she thinks her side is at least as large. Until she's released, she runs for help at most once, and doesn't come back from a retreat.
- **A called ant gathers nothing until she's released.** She can't go for food, pick up a drop or deliver one. She can't be released during a display, which ends only when her clock for it, or her rival's, has run down.
- **A colony calls no more than three in five of its awake ants,** and none if it has no honey. Within those limits, any forager who's asked goes. A runner calls at most three, and that ends her run.
- **A tournament moves only by its two sides' estimates,** and never by a head count. The one exception is a stone that's laid on it, which shoves it aside.
- **No food is made or lost in the count.** Every drop that has fallen, or that a colony began with, is in a pile, on an ant, in a colony's honey or eaten. Honey that's spent on eggs counts as eaten.
- **A handful's landing turns only foragers with empty jaws,** and only toward a new handful that's within 15 units of them in a straight line. With no new handful, it changes nothing. That the walk around stones is within 15 units too is only tested.
- **A touch changes no ant's duty, errand, load or estimate,** and brings no food but the handful that's dropped. It may move her.
- **Laying or lifting a stone puts no ant or pile on the other side of a wall,** and takes no pile off the sand. Whatever moves goes at most ten units, to where it had a walk that was at most half a unit longer than a straight line. That a measured walk never passes through a wall is only tested.
- **A touch that's refused changes nothing,** apart from drawing a random number.
- **A touch hands no sand to another colony,** even under a stone, and moves no border or band.

### Where the proofs stop
- **They mostly say what can't happen.** Apart from the counting of waits and a rich colony's turn, a world whose ants stood still would keep to them. That ants do forage, turn for a handful, pair off and act on their estimates is only tested. So is that a ripe egg hatches, that a starving colony sends an ant home, and what the ants eat.
- **Where ants and food are isn't proved.** That covers who's in the ranks or hidden, that walls hold ants back, that nobody stays stuck, and that a sleeper stays at her nest, unseen. It also covers that every pile in the count is there on the sand.
- **The rule on a stone's side would hold if every stone were refused, or moved nothing.** It's only tested that a stone moves just what it lands on, to open sand, and is refused for lack of room only when there's no roomy sand in plain sight.
- **Timing is only tested:** when an ant is called, released or challenged, how a display's clock runs, and when a colony's turn comes.
- **The rules on a landing and on a colony's turn are proved of those steps alone.** It's only tested that nothing else turns an ant or lays an egg, and that only the viewer's food counts as a new handful. So it's only tested that wild nectar lures nobody, and that an unfed desert plays out as it's recorded.
- **How a border moves is only tested.** That covers averaging the ants' estimates into their side's, which way and how fast that pushes a tournament, and how far a border bends or creeps. The compiler does check that only a tournament bends one.
- **The page is held to the proved code by the compiler.** It can call ants, count waits, start and end displays, lay and hatch eggs, and put ants to sleep and wake them only through that code. The tests set up their scenes without those limits.
- **They don't rule out a crash.** An index or a sum that isn't proved safe is checked as it runs, and a failure would stop the world.

The claims are in site/src/rules and site/src/life, and on `World.step`, `hand.apply` and `Stones.shove`.

### Only tested
Some of these are matters of chance. Those are tested on averages over several runs, with limits that other seeds meet too.

- Every forager in reach of a landing does turn, for the nearest handful, unless her own pile is no farther. That's compared with a plain model in busy deserts. A measured walk is no shorter than one that grazes the stones, and at most a fifth of a unit longer than one that keeps half a unit from them.
- With no food dropped, two deserts match their recorded fingerprints after a minute and a new wall.
- An ant acts on her verdict. A runner brings back three more, and isn't waiting until she's back in the ranks.
- An ant who's behind a stone isn't challenged, and her wait doesn't run. An ant in the ranks keeps her place, however the crowd grows or shrinks.
- A pair close in, and circle head to tail for about four and a half seconds. They part even if a wall keeps them from meeting.
- A called ant needs honey, and is released when she finds none, tires or is walled off, or when her tournament ends.
- An ant who's sent to sleep delivers her drop first, and stays up if she's called or walled off. A starving colony comes down to exactly its founding size.
- Passers-by join a tournament up to the number that the colony's size allows.
- Fed a handful every ten seconds for ten minutes, Teal has at least 150 awake and holds at least 24% of the sand, on average, and the tournaments go on. It reaches 200 ants and about 25%. Left alone, it stays the smallest. Fed for five minutes and then left for ten, it's back to 80 awake or fewer in the first desert, as it was in 31 of 32 that were tried.
- Even sides are judged about even, on average. Against twice its number, a side loses ground on open sand. At a gap of three units, it's nearly always still holding after 40 seconds, and the test asks for 25 runs of 30.
- The same beliefs move a tournament and its border just as far, in any tick, whatever the true numbers are. Even beliefs don't move a tournament.
- The border stays where it is when a stone shoves a tournament aside, and a winning side loses no sand as its tournament goes around a new wall. A wall whose gap is some way off doesn't end a tournament at once.
- Around any walls, sand creeps gradually, only to a colony that can reach it, and ends with the nearest. Rivals meet again at a gap in a wall that has stood shut.
- Ants are led through any gap that's a unit wide, or a unit and a half at the field's edge, and through a maze of any length. None gets through a narrower crack. A dragged wall has no holes, whatever stones it meets and however the view moves, unless a notice says that a stone was refused.
- Among random walls, nothing that a stone moves crosses the line between two stones that close a wall. Nor does a tournament that has sand on its own side.
- No ant who's looking for food or scouting stays within three units of one spot for 30 seconds. That's tried in corners of random shapes, in busy deserts, and for ten minutes beside each of three walls that meet the field's edge.
- Ants who are cut off keep moving, on their own side of the wall, whatever they were doing. They go home once it's opened, and deliver their drops.
- Windfalls keep coming for the ants, however much food is shut in by a wall that has no gap. A narrow gap is another matter (see Known limits). The viewer's food never counts against them, and feeding one colony for ten minutes doesn't end the tournaments.
- Food rolls off a stone as it lands, with all its drops, even while the world is paused.
- **New desert** asks only once a stone has been laid or lifted, and declining changes nothing.
- The view waits at a sleeper's nest, and goes on with her when she wakes. A tap picks no sleeper. Nothing in the top bar moves as eggs and sleepers come and go, and its figures fit a phone.
- With a touch screen, at widths from 320 to 1,281, the bars' buttons and figures are whole, and each button is at least 44 pixels each way. A followed ant, her rival and her whole card show together, upright or sideways, and she stays in sight as she runs. That's in Chromium alone, and not on a real phone.
- The keys can aim a tool at any place, and the last finger of a pinch doesn't use one.
- While a viewer drops food and moves stones at random, no ant is ever inside a stone or leaves the field, every pile in the stores is on the sand, and each colony keeps its nest.
- The picture has the sand, bands, stones, shadows, nests, honeypots, eggs, nectar, ants, rings, dials and streaks in the right places, and the page's figures match the world. It's drawn again if the GPU is lost, with its recent bands. The height of the stilts, the size of a hatchling, the absence of a sleeper and the nest's alarm are tested only as far as what's handed to the shaders, and the grass and pebbles aren't tested.

The tests of the picture look at the first desert, and need it to have a bluff and a few uncrowded ants. A change to the simulation may call for another `first_seed`, or for another feast in growing.tests, after which Coral has to grow and then starve. It will call for new fingerprints in luring.tests, and for other ants in shoving.tests and dragging.tests if it changes the first 24 seconds.

### Speed
**A tick takes about 2.6 times as long with 800 ants:** 1.85 ms, against 0.7 ms with the first 430, which is what it took before colonies could grow. Each is the mean over a minute's play in three deserts, built as JavaScript and run in Node 22, with the 800 all awake and being fed. So ticks take about 6% of one core at normal speed, and 22% at fast forward.

A landing adds to one tick. With all 800 ants crowded around it, one handful takes under 1 ms on open sand, and about 3 ms among stones. Eighteen at once among stones took up to 130 ms.

It has been drawn only by Chromium's software GPU, so its frame rate on a real one hasn't been measured.

### Known limits
- **An ant who's deep in a nook between stones may briefly count as cut off,** though she can walk out. Her card says so meanwhile, and she roams. Routes go by a grid of cells that are a unit and a quarter wide, and a nook can be finer than that.
- **A pen with a narrow gap can starve the desert.** Wild piles in it count as within reach, however few ants find the way in. They can come to be most or all of the nine, and then little nectar falls anywhere. Closing the gap mends that.

## Choices that the brief left open
- A colony takes its turn before that second's meals. It sends home the forager who has the shortest walk, of those who have a way home and aren't going already, so her walk is usually brief. One who gets there and may not go below goes back to foraging. Sleepers are woken oldest ant first.
- An ant doesn't keep to a nearer pile that has run out, or that she'd give up anyway. Stones that are laid or lifted in the same pause as a handful count toward her walk. A handful is fetched even if it or the ant is deep in a nook between stones, where wild nectar may be missed.
- A followed ant has no ring around her while she's asleep. A narrow window's top bar gives the awake ants in place of "31 of 140 called".
- An ant is about two units long, and the field is 180 by 100.
- Nectar falls by itself, where some colony can reach it, until nine wild piles are within reach, whatever the viewer has dropped. The viewer can drop food until 24 piles are out, wild ones included.
- An ant is also released when she tires, or when her tournament ends or is walled off. One who's called with a drop in her jaws keeps it until then. She gets no rest after a retreat. She may be called again at once, even in the same tick, and then starts with an empty tally.
- A bluff isn't meant to be sure, or to work at a wide gap. It needs one of about three units, which is an ant and a half. At five it holds about half the time, and at eight hardly ever.
- A forager who has no way home roams the sand that she can reach, whoever holds it. She keeps any drop that she carries, and goes home once a way opens. Her card says that she's cut off, whether or not she has a drop.
- Sand changes hands only by tournaments, and by the creep of borders that nobody contests. They creep toward halfway, by the walk from each nest around today's stones. So sand that's cut off from its holder passes to neighbors who can reach it, which takes about two minutes for a whole colony's, and it comes back more slowly once the wall is lifted. Sand that nobody can reach keeps its holder. The sand right around a nest can't be taken.
- A tournament that stones have taken off its border goes on moving that border from where it stands. It breaks up once it's about seven units away.
- A new desert has an invented past, so its oldest bands weren't made by ants. It then runs for 24 seconds before it's shown. The first desert is always the same one.
- Nothing is saved over a reload, and if the GPU is lost, only the last 96 seconds of bands come back. **New desert** asks first if the viewer has laid or lifted a stone in this desert, and otherwise doesn't.
- The page starts paused if the device asks for less motion.

## The code
It's all in site/src.

| | |
|-|-|
| rules/ | An ant's tally, the roster of ants and eggs, and the food stores |
| ground/ | The field, its stones and their gaps, routes around them, and who holds which sand |
| life/ | What ants do: foraging, the lure of a handful, quarrels, the muster, tournaments, displays, and growth and sleep. conduct.stet has the terms that a tick's claims use |
| world.stet | Steps all of that, 30 times a second. hand.stet changes it for the viewer, and report.stet and portrait.stet read it |
| draw/ | The shaders. There are no images or meshes |
| page/, app.stet | The frame loop, the tools and the panels |

The page uses Stet's look, icons, dialog, toasts, tooltips, shortcuts and extra/gestures. It leaves out extra/zoomable, which enlarges a finished picture and takes every drag, where this one is drawn afresh at each zoom and a drag may be laying stones. It leaves out extra/data_table too, since the standings are a legend of four items in the top bar, with nothing to sort or filter.
