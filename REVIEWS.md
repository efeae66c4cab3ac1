# Reviews

## 2027-01-09, of 84b5c76

### What I tried
- **The page, in Chromium:** 40 random uses of the tools at fast forward, with the top bar's limits read after each. Also following an ant while building, **New desert** pressed twice and with the GPU lost, and a phone's window.
- **The lure:** 2,113 landings in reach among random stones. Every ant turned and got there. A crowd of 150 was lured through gaps from one unit wide.
- **The world:** 400 new deserts, 75 minutes of the first, 24 deserts with random walls and food, and 700 ragged walls. Nothing panicked, and no ant failed to get through a wall that her route called open.

I saw no proved rule broken, and no bug in the lure. Each bug below was seen on the page. Start from a fresh one, paused before its first tick, as it is on a device that asks for less motion. Places are in the field's units, which are five pixels each in a window of 900 by 604.

### Bugs, worst first

**1. A stone that's laid beside a closed wall throws ants and food through it.**
- **Input.** Drag a wall from (100, 1) to (100, 99). Follow the Indigo ant at (97.6, 73.7), and press 0. Her card says "Cut off from her nest". With Stone, tap (95, 72).
- **Right answer.** She's moved aside, and is still west of the wall. README.md says that cut-off ants stay "on their own side of the wall", and the owner's ticket on walls said "She never passes through a wall."
- **What it did.** She's at (104.4, 73.1), east of the unbroken wall, and her card says "Looking for food".
- **It strands ants too.** Drag from (98, 1) to (98, 99), and then from (93, 1) to (93, 99). The Coral ant at (95.1, 39.5) ends at (101.9, 39.4), cut off from her nest. Run off the page, a second wall dragged beside a first threw ants across in 8 of 60 tries, and a wall at x = 44 with another at x = 50 threw 11 at once.
- **So with food,** also run off the page. After the wall at x = 98, drop a handful at (101, 32), and drag from (103, 24) to (103, 40). The pile ends at (94.4, 31.9), on the other side.

**2. Foragers stick for minutes in the corner between a wall and the field's edge.**
- **Input.** Drag a wall from (160, 2) to (160, 98). Follow the Indigo ant at (127, 80), and play.
- **Right answer.** She walks out of the corner, which is open to her own sand and her nest. Her card says that she's looking for food or scouting, and the owner has already called it a fault for ants to stay heaped against a wall for a minute.
- **What it did.** From about 70 seconds to 200, she stays within a unit or so of (158, 98.6), with "Looking for food" and then "Scouting the border" on her card. Others join her, on both sides of the wall. Run off the page for ten minutes, eight ants were each held there for over a minute, and one for 206 seconds. A drag from (100, 98) to (178, 60) or from (140, 70) to (170, 99) does the same. These ants aren't cut off.

**3. A wall that's dragged while the view follows an ant can have a hole.**
- **Input.** Follow the Coral scout at (55.3, 35.9), and let the view close in for three seconds. Choose Stone, and play. In the canvas's pixels, press at (700, 40), drag to (500, 40), hold still for four seconds, drag on to (300, 40) and let go.
- **Right answer.** One unbroken drag lays one unbroken wall. README.md says "A dragged wall has no holes".
- **What it did.** It laid two pieces of three stones each, over four units apart, which ants can walk between. Holding still for two seconds left a smaller hole.

### For the owner to decide
- **Cut-off ants can't be lured on a rival's sand.** Drag a wall from (40, 0) to (40, 100), and play for three minutes. All seven cut-off ants with empty jaws ignored a handful that was dropped at their feet, with their own sand out of reach. That follows the rule about a pile that's too deep in a rival's sand, but the tap seems to do nothing, and the guide mentions no such exception.
- **An ant who's deep in a nook between stones counts as cut off,** though she can walk out. README.md names this gap only for wild nectar. After a drag from (140, 70) to (170, 99), ant 226's card wrongly says "Cut off from her nest" at (165, 98.7), for a tick at a time, 3,759 ticks later and three more times. It also happened briefly in five of ten untouched deserts. Mending it would change how an unfed desert plays out.
