# Reviews

## 2027-01-09, of 84b5c76

### What I tried
- **The page, in Chromium:** 40 random uses of the tools at fast forward, with the top bar's limits read after each. Also following an ant while building, **New desert** pressed twice and with the GPU lost, and a phone's window.
- **The lure:** 2,113 landings in reach among random stones. Every ant turned and got there. A crowd of 150 was lured through gaps from one unit wide.
- **The world:** 400 new deserts, 75 minutes of the first, 24 deserts with random walls and food, and 700 ragged walls. Nothing panicked, and no ant failed to get through a wall that her route called open.

I saw no proved rule broken, and no bug in the lure. Each bug below was seen on the page. Start from a fresh one, paused before its first tick, as it is on a device that asks for less motion. Places are in the field's units, which are five pixels each in a window of 900 by 604.

### Bugs, worst first

**1. A stone that's laid beside a closed wall throws ants and food through it.**
- **Input.** Drag a wall from (100, 1) to (100, 99). Follow the Indigo ant at (97.6, 73.7), and press 0. Her card says "Cut off from her nest". With Stone, tap (95, 72).
- **Right answer.** She's moved aside, and is still west of the wall. README.md says that cut-off ants stay "on their own side of the wall", and the owner's ticket on walls said "She never passes through a wall."
- **What it did.** She's at (104.4, 73.1), east of the unbroken wall, and her card says "Looking for food".
- **It strands ants too.** Drag from (98, 1) to (98, 99), and then from (93, 1) to (93, 99). The Coral ant at (95.1, 39.5) ends at (101.9, 39.4), cut off from her nest. Run off the page, a second wall dragged beside a first threw ants across in 8 of 60 tries, and a wall at x = 44 with another at x = 50 threw 11 at once.
- **So with food,** also run off the page. After the wall at x = 98, drop a handful at (101, 32), and drag from (103, 24) to (103, 40). The pile ends at (94.4, 31.9), on the other side.

**2. Foragers stick for minutes in the corner between a wall and the field's edge.**
- **Input.** Drag a wall from (160, 2) to (160, 98). Follow the Indigo ant at (127, 80), and play.
- **Right answer.** She walks out of the corner, which is open to her own sand and her nest. Her card says that she's looking for food or scouting, and the owner has already called it a fault for ants to stay heaped against a wall for a minute.
- **What it did.** From about 70 seconds to 200, she stays within a unit or so of (158, 98.6), with "Looking for food" and then "Scouting the border" on her card. Others join her, on both sides of the wall. Run off the page for ten minutes, eight ants were each held there for over a minute, and one for 206 seconds. A drag from (100, 98) to (178, 60) or from (140, 70) to (170, 99) does the same. These ants aren't cut off.

**3. A wall that's dragged while the view follows an ant can have a hole.**
- **Input.** Follow the Coral scout at (55.3, 35.9), and let the view close in for three seconds. Choose Stone, and play. In the canvas's pixels, press at (700, 40), drag to (500, 40), hold still for four seconds, drag on to (300, 40) and let go.
- **Right answer.** One unbroken drag lays one unbroken wall. README.md says "A dragged wall has no holes".
- **What it did.** It laid two pieces of three stones each, over four units apart, which ants can walk between. Holding still for two seconds left a smaller hole.

### For the owner to decide
- **Cut-off ants can't be lured on a rival's sand.** Drag a wall from (40, 0) to (40, 100), and play for three minutes. All seven cut-off ants with empty jaws ignored a handful that was dropped at their feet, with their own sand out of reach. That follows the rule about a pile that's too deep in a rival's sand, but the tap seems to do nothing, and the guide mentions no such exception.
- **An ant who's deep in a nook between stones counts as cut off,** though she can walk out. README.md names this gap only for wild nectar. After a drag from (140, 70) to (170, 99), ant 226's card wrongly says "Cut off from her nest" at (165, 98.7), for a tick at a time, 3,759 ticks later and three more times. It also happened briefly in five of ten untouched deserts. Mending it would change how an unfed desert plays out.

## 2027-01-09, a second look, of 1dbbce2

The code hasn't changed since the review above, so I didn't try its three bugs again.

### What I tried
- **The built page, in Chromium with a touch screen,** at a dozen sizes of phone and tablet, upright and sideways.
- **The built page, with a mouse:** a drag that's let go over the toolbar, two buttons at once, a window of one pixel, every stone lifted, the limits on food and stones, and the guide by its keys. A wall across the whole field held the page up for under half a second, and memory stayed level over 80 seconds of fast forward.
- **Tournaments and borders, off the page:** 48 runs of 20 minutes, most among random walls, 120 walls dragged through a tournament, and rings with a gap around a nest. No tournament stalled, no border jumped as walls came and went, and a colony that was shut in won no sand.
- **Food and traffic, off the page:** six runs of 100 minutes among scattered stones, pens with one gap, and 40 walls across the field with a narrow gap. Carriers queue at such a gap for up to a minute, but I saw no lasting jam.

I saw no panic, no proved rule broken, and no new bug in the simulation. All three bugs are in the page's layout on a phone. For each, open a fresh page with a touch screen, paused before its first tick. Sizes and places are the window's, in CSS pixels. Another font may move them a little.

### Bugs, worst first

**1. On an upright phone, a called ant's card hides the ant that you're following.**
- **Input.** At 360 by 640, choose Follow, tap (190, 362), and wait three seconds.
- **Right answer.** The view closes in on an Indigo ant, and you watch her display. The hint says "Tap an ant at a border", and README.md offers "Follow an ant".
- **What it did.** The view holds her at (180, 342), behind her own card, which covers (12, 318) to (292, 548). Only the top of the ring around her shows. Dragging her into sight stops the view from following. It's the same at 375 by 553, and at 390 by 664 with a tap at (205, 378). A forager's card is shorter, and leaves her in sight.

**2. On a narrow phone, the guide can't be opened.**
- **Input.** Open the page at 360 by 700.
- **Right answer.** The **?** button is on the screen. README.md sends the viewer to it for the marks, and without a keyboard it's the only way to the guide. The test "the controls fit a phone" asks for that at this very size, but has no touch screen.
- **What it did.** The button lies from x = 363 to 407, wholly off the screen, and the toolbar doesn't scroll. At 375 wide, only a blank strip of it shows, and at 390 its icon is cut off. At 320, **New desert** is off the screen too, and the top bar reads "oral", "ndigo", "affron" and "eal".

**3. On a small phone that's held sideways, the card loses its title and its close button.**
- **Input.** At 667 by 375, choose Follow, and tap (343, 229).
- **Right answer.** The whole card shows, with her colony and **Stop following**.
- **What it did.** The card's top 42 pixels are cut off by the top bar, so neither shows, and a tap where the button should be does nothing. At 667 by 331, what she's doing is cut off too.
- **The sand is cut short there as well.** Press 0, for "Show the whole desert". The hint covers the bottom 11 units of the field, with part of Indigo's nest, and takes any tap there.

### For the owner to decide
- **A pen with one narrow gap starves the whole desert, where a closed pen doesn't.** Wild piles in it count as within reach, but few ants find their way in, so they come to be most or all of the nine. In the first desert, drag from (35, 100) to (35, 62), on to (110, 62), and from (110, 100) to (110, 67), in the field's units. That leaves a gap of 1.6. Run off the page, from the fifth minute to the thirtieth, 4,918 drops fell, against 11,576 with the pen closed. A colony had no honey 45% of the time, against 8%, and there were 2.1 tournaments on average, against 2.8. The other pens that I tried, and a like one on the page, were milder. This follows the rule on wild nectar, but README.md also says "Windfalls keep coming for the ants, however much food is walled in", and the guide invites walls with a narrow gap.
