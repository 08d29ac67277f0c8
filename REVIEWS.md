# Reviews

## 2027-01-08, of ab46fec

One small bug, in pointing at a goose. I found none in the geese, the grass or the report.

### Bug: pointing at a watching goose's head doesn't choose that goose

- **Input.** Open the page at 960 by 600. At 0.4 seconds, as `open_marsh` in app.tests leaves it, point at pixel (472, 426). That's the white face of goose 33, whose neck is up.
- **The right answer** is "Goose 33, keeping watch". README.md says to point at a goose to see why it watches as long as it does, and a raised head is what shows that it's watching.
- **The page says** "Goose 88, cropping the lawn". The face of goose 55, at (405, 332), has no goose behind it, and there the telescope stays on goose 1.
- **How often.** Of 80 raised heads, 65 chose another goose and 15 did nothing. None was right. Of 79 bodies, all were right, such as goose 33's at (467, 437).

### For the owner to decide

1. **An arrow key throws away a route that's being dragged.** Drag from (10, 75) to (20, 75), in paces, press Up, and drag on to (40, 75). The route is gone, and the rest of the drag draws nothing. The proof only keeps other pointers out.
2. **A flying goose can't be pointed at, and nor can any goose by a finger.** The telescope stays where it was, and a finger sends the walker there. On a phone, the only way to one bird is to click through up to 240.
3. **In a chased winter, the notes can say that the middle watches more than the edge.** Tap the larger flock once a second. At 906 seconds they give 73% for the edge and 76% for the middle. It was so in 83 of 3,080 readings over three winters, by 3 points at most. At that worst reading, the edge still ate less.

### What I tried

- **66 winters without the page,** with flocks from 30 to 120: left alone, standing in three places, a route over the whole marsh, random walks, and chases. I checked every tick's bites, heads and reserves, the roots twice a second, and each October's numbers. No rule broke, nothing panicked, no flight got stuck, and no goose bit from beyond the marsh's edge.
- **Four hurried years in Chromium,** up to 240 geese. Each report's lawns and counts matched a world that was stepped without the page.
- **Input:** a drag released over a button, a key in mid-drag, a double click on "Hurry the winter", a hidden tab, and losing the GPU twice.
- **Sixteen phone sizes** through a second winter, with a young goose in the telescope. No card overlapped another or the walker's ground. In a desktop window of 820 by 530, the hint wraps up over the sea wall, where the walker goes.
- **The gap in hungry bites.** On the route from (3, 40) to (117, 40), 39 of 16,815 were of grass under 14 high, and so had less than 12 extra. I saw no harm.
- **Five slips, planted together in a copy,** which `stet prove` passed: a second small bite in one tick, a bite at every tick, a new goose that waits up to an hour for its first watch, a report that counts one flock's geese, and a drag that draws nothing. None is in the program.

I couldn't try a real GPU, a real phone or a Mac.

## 2027-01-08, of add27b6

A second look at the same code, where the first didn't go. One small bug, in drawing a route by the keys. I found none in the geese, the grass or the report. The bug above is still open.

### Bug: letting go of Shift just before the arrow throws away the route

- **Input.** Open the page at 960 by 600. At 0.4 seconds, hold Shift and Right for 40 repeats, which dots a route along the sea wall from (42, 85) to (85, 85). Let go of Shift, and then of Right, with one repeat of Right between the two. Keys repeat some 30 times a second, so a very short gap is enough.
- **The right answer** is that the route stays. README.md says to hold Shift with the arrow keys, and "You'll pace it until you choose another." The viewer pressed no new key, and only let go of the two that drew it.
- **The page** erases the whole route. Six seconds later there's no dot at (55, 85), (70, 85) or (85, 85), and the walker stands at (46, 85). If Right is let go first, all three dots are there.
- **Seen** in a test's tab, and in the built site in Chromium. The repeats were sent by a script, since I had no real keyboard.

### For the owner to decide

1. **Shift and an arrow add to the last route that the keys drew, however old it is.** Press Shift+Right ten times from (40, 85), and wait 66 seconds, until the walker is at (46, 85). Shift+Up then adds (80, 81) to the far end, 34 paces away. Only a plain arrow or a tap lets the keys begin again, and the page doesn't say so.
2. **A long route that's paced all winter may be no usual walk.** At 0, draw (1, 4), (119, 4), (119, 85), (1, 85), (1, 4), and leave it. The report says "They left 32% of the marsh as lawn. You had no usual walks." That follows the rule of a minute, but the hint calls a route a habit.
3. **In a hurry, the report shows for under 14 seconds,** against 67 otherwise. It's what the winter leads up to, and it can't be held or brought back.
4. **The gold pin often sits on the goose behind the one that's followed.** It's as high over a grazing goose as over a watching one. Going by where the geese stand in the first 80 seconds, its tip is on another's body about three times in ten. So the telescope can say "keeping watch" while the pin is on a goose that's eating.

### What I tried

- **The marks of a habit:** three winters of standing at each of 20 places, and four on each of five routes. Ground near the usual walks was always 0% lawn, against 19% to 62% of the rest.
- **Geese that get stuck:** six winters for each of 14 habits, looked at twice a second. No roosting goose was ashore. While its flock grazed, none swam for over 28 seconds, went over 42 without a bite, or strayed 12 paces outside it.
- **Later winters,** up to the 14th, with flocks from 30 to 120. From the fourth on, about two landings in three after October were mostly on lawn. The edge watched more and ate less at every reading with large flocks, and at all but 23 of 11,441 as they shrank to 30.
- **Windows:** 1 by 1, 1 by 900, 900 by 1, a tall one, a tablet, one that's four times as wide as tall, and 5120 by 1440 at twice the density. None panicked.
- **Input:** a drag released outside the window, a cancelled touch, a pointer left on the telescope as April hides it, the keys in April, and leaving the page and coming back.
- **Memory** stayed near 5.4 MB through two hurried years.

I couldn't try a real GPU, a real phone or a real keyboard.
