# The Stilt Tournament

This is a desert to watch and meddle with in your browser. Four colonies of honeypot ants share it, and settle their borders without a fight. Rivals pair off, stand tall and circle each other. No ant can count, so each guesses the enemy's strength from how long she waits for a free opponent, and the borders move by those guesses. You can drop food, build walls and follow an ant, to see how a small colony can bluff a large one.

## Try it

You need Stet, and a browser that has WebGPU.

    stet run

Open http://127.0.0.1:8080. The first desert is always the same one. Teal, the smallest colony, has its nest at the top right, and is holding off a larger crowd from Coral at a gap in a wall. The board there says "Bluff!". In a small window, drag the sand to find them. If the desert is standing still, press **Play**.

**Food** is already chosen, so tap the sand eight times, right beside Teal's nest. Pink nectar lands there, and the teal foragers nearby turn and carry it home. Within about two minutes, Teal's honey in the top bar reaches 300, and white eggs appear at its nest. Twenty seconds later, it has more than its first 60 ants.

The other tools are **Stone**, **Lift** and **Follow**. You can also zoom, pause, fast forward or start a new desert. The **?** button explains the marks on the sand and the keys.

## The rules

The field is 180 units by 100, and an ant is about two units long. The world moves in ticks, 30 to a second.

A rule that's **proved** holds however the world runs and whatever the viewer does, [as far as the proofs go](#where-the-proofs-stop). One that's **only tested** has been tried on examples, or on averages over several runs if it's a matter of chance.

### Tournaments

A tournament starts when two rival foragers bump into each other at a border. Ants who are called to it stand in their own side's ranks, and each takes on a free opponent in a *display*. A long wait for one suggests few enemies, and a short wait suggests many. On that estimate, she stays, runs home for help or retreats. A board beside each tournament sets the true numbers against the guesses.

These are proved:
- A display pairs exactly two ants from different colonies, and each is the other's only rival. It starts only between *free* ants at the same tournament, who are in the ranks, aren't hidden and have no opponent. It ends only when her clock for it, or her rival's, has run down, and neither can be released before then.
- An ant's estimate uses only her own encounters and waiting time, and starts afresh each time that she's called. Her wait runs just while she's free, up to 15 seconds. A longer wait never makes the enemy seem stronger.
- She runs for help or retreats only on her own estimate, and never while she thinks her side is at least as large. Until she's released, she runs for help at most once, and doesn't come back from a retreat. A runner calls at most three, and that ends her run.
- A colony calls no more than three in five of its awake ants, and none if it has no honey. Within those limits, any forager who's asked goes.
- A called ant gathers nothing until she's released. She can't go for food, pick up a drop or deliver one.
- A tournament moves only by its two sides' estimates, and never by a head count, unless a stone is laid on it.

These are only tested:
- Passing foragers join in until their side has ten there, and one more for every whole four awake ants beyond their colony's founding size.
- An ant in the ranks keeps her place, however the crowd grows or shrinks. One who's behind a stone is hidden.
- A pair close in, and circle head to tail for about four and a half seconds. They part even if a wall keeps them from meeting.
- An ant does act on her estimate. A runner brings back three more, and isn't waiting until she's in the ranks again.
- Posturing costs honey. An ant is released when she finds none, tires, is walled off or gets home from a retreat, or when her tournament ends. She then takes home any drop that she was called with. She may be called again at once, even in the same tick.
- A side's estimate is the average of its ants'. The tournament moves toward the side that feels the more outnumbered, and stays put if they feel alike. The same beliefs move it and its border just as far, whatever the true numbers are.
- Even sides are judged about even, on average. Against twice its number, a side loses ground on open sand. At a gap of three units, the stones hide much of the enemy, and it's still holding after 40 seconds in at least 25 runs of 30.

A bluff isn't meant to be sure. At a gap of five units it holds about half the time, and at eight hardly ever.

### Borders

Sand changes hands in just two ways, and leaves bands of color as it does. A tournament takes its border with it, and a border that nobody contests creeps toward halfway, by the walk from each nest around today's stones. So a colony that's shut in loses the sand outside in about two minutes, and regains it more slowly once the wall is lifted. Sand that nobody can reach keeps its holder.

It's proved that no touch of the viewer's hands sand to another colony, even under a stone, or moves a border or a band. The compiler also checks that only a tournament bends a border.

These are only tested:
- Around any walls, sand creeps gradually, only to a colony that can reach it, and ends with the nearest. The sand right around a nest can't be taken.
- Rivals meet again at a gap in a wall that has stood shut.
- A new wall whose gap is some way off doesn't end a tournament at once, and a winning side loses no sand as its tournament goes around.

A tournament that stones have taken off its border goes on moving that border from where it stands. It breaks up once it's about seven units away.

### Food

Foragers find piles of nectar, and carry them home a drop at a time as honey. They leave alone a pile that's too deep in a rival's sand, even if they're cut off there. The viewer's *handful* of 70 drops is also a lure, once, in the tick after it's dropped, which in a pause is when play resumes. From then on it's an ordinary pile.

These are proved:
- No food is made or lost in the count. Every drop that has fallen, or that a colony began with, is in a pile, on an ant, in a colony's honey or eaten. Honey that's spent on eggs counts as eaten.
- A handful's landing turns only foragers with empty jaws, and only toward a new handful that's within 15 units in a straight line. With no new handful, it changes nothing.

These are only tested:
- Every such forager does turn, whatever her colony, if her walk around the stones is within 15 units too. She goes for the nearest handful, unless she's going for a pile that's no farther and still worth fetching. An ant on her way home to sleep turns too, and stays up.
- The walk is to where the handful comes to rest, and counts stones that were laid or lifted in the same pause. It's no shorter than a walk that grazes the stones, and at most a fifth of a unit longer than one that keeps half a unit from them.
- A handful is fetched even if it or the ant is deep in a nook between stones, where wild nectar may be missed. Wild nectar and a refused handful lure nobody.
- Wild nectar falls where some colony can reach it, until nine wild piles are within reach. Neither the viewer's food nor food that's shut in counts toward those.
- The viewer can drop food until 24 piles are out, wild ones included. It rolls off a stone as it lands, with all its drops, even while the world is paused.

### Growing and falling back

Every desert begins with each colony at its *founding size*. Coral has 165 ants, Indigo 115, Saffron 90 and Teal 60. Every two seconds, just before it eats, a colony takes a turn in which it may grow or fall back. Size wins sand only through the crowds that it sends, and what the ants make of them.

These are proved:
- Nobody dies or changes colony. Every ant stays in the world, awake or asleep.
- With at least 300 honey at its turn, a colony wakes one sleeper for nothing. If it has none, it pays 10 honey for one egg if there's room. With less honey, it does neither. No colony has more than 200 ants and eggs.
- Every ant beyond the first 430 hatched from one egg that her own colony paid for, and that was at least 20 seconds old. A hatchling is a forager with empty jaws, and all of these rules cover her.
- A colony's turn sends a forager home to sleep only if it has less than 50 honey, and more awake than its founding size. Only an ant who's on her way home to sleep goes below.
- Nobody goes below if that would leave fewer awake than the founding size, or more than three in five of the awake called.
- A sleeper holds no food, and can't forage, be called or display.

These are only tested:
- An egg hatches on time, whatever the honey is then. Sleepers are woken oldest ant first, and come out of the nest as foragers.
- Each awake ant beyond the founding size eats a drop every 40 seconds, on average. A sleeper eats nothing, and a colony that has no honey owes nothing.
- A starving colony sends home the forager with the shortest walk, of those who have a way home and aren't going already, until just its founding size is awake. She delivers any drop first. She stays up if she's called or cut off on the way, or may not go below when she gets there.
- A sleeper stays at her nest, where she isn't seen, met or counted.
- Left alone, Teal stays the smallest colony. Fed a handful every ten seconds for ten minutes, it has at least 150 awake and holds at least 24% of the sand on average, and the tournaments go on. Fed for five minutes and then left for ten, it's back to 80 awake or fewer in the first desert, though about one desert in 32 misses that.

### Stones

A tap lays or lifts a stone, and a drag does so all along the pointer's way over the sand, even if the view moves meanwhile. An ant or a pile that a stone lands on is shoved to the nearest open sand on its own side.

These are proved:
- Laying or lifting a stone takes no pile off the sand, and puts no ant or pile on the other side of a wall. Whatever moves goes at most ten units, to where it had a measured walk that was at most half a unit longer than a straight line.
- No touch changes an ant's duty, errand, load or estimate, or brings any food but the handful that's dropped. One that's refused changes nothing, apart from drawing a random number.

These are only tested:
- A measured walk never passes through a wall, and no ant is ever inside a stone or off the field.
- A stone moves just what it lands on. It's refused if that would leave an ant or a pile no room, which happens only when there's no roomy sand in plain sight.
- A stone is also refused near a nest, off the field or when 120 are out. Each reason gets a notice of its own, and the rest of a drag is still laid. Otherwise a dragged wall has no holes, whatever stones it meets.
- A tournament is shoved to its own side too, and its border stays where it was.

A tournament never keeps a stone out, so if it has no sand on its own side, it goes to the nearest.

### Finding the way

These are only tested:
- Ants are led through any gap that's a unit wide, or a unit and a half at the field's edge, and through a maze of any length. None gets through a narrower crack.
- A forager who has no way home is *cut off*, and her card says so. She roams her own side of the wall, whoever holds it, and keeps any drop until a way opens.
- No other ant who's looking for food or scouting stays within three units of one spot for 30 seconds.

That's because she counts as stuck if she hasn't got seven units from one place in ten seconds. She then gives up any scouting, takes the way home and gives way to nobody until she has.

### The page

The page starts paused if the device asks for less motion, and saves nothing over a reload. A new desert has an invented past, so its oldest bands weren't made by ants, and it runs for 24 seconds before it's shown.

These are only tested:
- A followed ant has a ring around her, and a card with her waits, her guess and the truth. The view holds her in the middle until it's moved, unless that would leave her or her rival behind the card or off the screen. Then it moves aside, even past the field's edge, and draws back if they wouldn't both fit. A board that would cover either of them, or lie under the card, is left out.
- While she's asleep, she has no ring and the view waits at her nest. A tap picks no sleeper.
- **New desert** asks first only if a stone has been laid or lifted in this one, and declining changes nothing.
- The keys can aim a tool at any place, and the last finger of a pinch doesn't use one.
- The top bar's figures match the world, and don't move as eggs and sleepers come and go. A narrow window gives the awake ants in place of "31 of 140 called".
- With a touch screen, at widths from 320 to 1,281 pixels, the bars' buttons and figures are whole, and each button is at least 44 pixels each way.
- The picture has the sand, bands, stones, shadows, nests, honeypots, eggs, nectar, ants, rings, dials and streaks in the right places. If the GPU is lost, it's drawn again, with the last 96 seconds of bands.

The height of the stilts, the size of a hatchling, the absence of a sleeper and a nest's alarm are tested only as far as what's handed to the shaders. The grass and pebbles aren't tested.

## Where the proofs stop

- They mostly say what can't happen. Apart from the counting of waits and a rich colony's turn, a world whose ants stood still would keep to them. The rule on a stone's side would hold if every stone were refused, or moved nothing.
- They don't cover where ants and food are. So it's only tested who's in the ranks or hidden, and that every pile in the count is there on the sand.
- They don't cover timing, such as when an ant is called, released or challenged, how a display's clock runs, and when a colony's turn comes.
- The rules on a handful's landing and on a colony's turn are proved of those steps alone. It's only tested that nothing else turns an ant or lays an egg, and that only the viewer's food counts as a new handful.
- The compiler holds the page to the proved code for calls, waits, displays, eggs and sleep. The tests set up their scenes without that limit.
- They don't rule out a crash. An index or a sum that isn't proved safe is checked as it runs, and a failure would stop the world.

## Known limits

- Stones can shut an ant in, even in a sliver of sand between two walls.
- An ant who's deep in a nook between stones may briefly count as cut off, though she can walk out. Routes go by a grid of cells that are a unit and a quarter wide, and a nook can be finer than that.
- In a narrow gap, a route can very rarely hold a carrier against a stone.
- A pen with a narrow gap can starve the desert. Wild piles in it count as within reach, however few ants find the way in, so little nectar falls anywhere else. Closing the gap mends that.
- On a phone, the hint covers the bottom of the sand and takes taps there.
- The page has been tried only in Chromium, with a software GPU, and not on a real phone. Its frame rate on a real GPU hasn't been measured.

## Speed

A tick takes about 0.7 ms with 430 ants, and 1.85 ms with 800 who are all awake and being fed. Those are means over a minute's play in three deserts, built as JavaScript and run in Node 22. So a full desert's ticks take about 6% of one core, and 22% at fast forward.

A handful that lands among all 800 ants adds under 1 ms to its tick on open sand, and about 3 ms among stones. Eighteen at once among stones took up to 130 ms.

## The code

    stet prove          # proves the claims
    stet test           # runs the tests, some of them in Chromium
    slow/full_house.sh  # plays the page up to 800 ants, which is too slow for `stet test`

The code is all in site/src.

| Where | What it has |
|-|-|
| rules/ | An ant's tally of her waits, the roster of ants and eggs, and the food stores |
| ground/ | The field, its stones and gaps, the ways around them, and who holds which sand. margins.stet says how near an ant comes to a stone |
| life/ | What ants do, with a file for each subject. conduct.stet has the terms that a tick's claims use |
| world.stet | A tick of all that. hand.stet changes the world for the viewer, and report.stet and portrait.stet read it |
| draw/ | The shaders. There are no images or meshes |
| page/, app.stet | The frame loop, the view, the tools and the panels |
| testing/ | The helpers that tests share, a plain model of a walk, and a referee that checks the rules at every tick |

The claims are in rules/ and life/, and on `World.step`, `hand.apply` and `shoves.shove`. Tests are beside the code of their subject. A few subjects span several files, and have their own: borders.tests, long_games.tests, life/cut_off.tests and page/phones.tests.

world.tests has recorded fingerprints and standings, which fail if a desert plays out differently. A change that's meant to do that will call for new ones, and for other ants in the tests that use `ant_at`. The tests of the picture need the first desert to have a bluff and a few uncrowded ants, and Coral to grow and then starve after the feast in testing/feasts.tests. So it may also call for another `first_seed`, or another feast.

The page uses Stet's look, icons, dialog, toasts, tooltips, shortcuts and extra/gestures. It leaves out extra/zoomable, which enlarges a finished picture and takes every drag, where this one is drawn afresh at each zoom and a drag may be laying stones. It leaves out extra/data_table too, since the standings are a legend of four items, with nothing to sort or filter.
