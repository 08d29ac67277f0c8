# Reviews

## 2027-01-08, of ab46fec

One small bug, in pointing at a goose. I found none in the geese, the grass or the report.

### Bug: pointing at a watching goose's head doesn't choose that goose

- **Input.** Open the page at 960 by 600. At 0.4 seconds, as `open_marsh` in app.tests leaves it, point at pixel (472, 426). That's the white face of goose 33, whose neck is up.
- **The right answer** is "Goose 33, keeping watch". README.md says to point at a goose to see why it watches as long as it does, and a raised head is what shows that it's watching.
- **The page says** "Goose 88, cropping the lawn". The face of goose 55, at (405, 332), has no goose behind it, and there the telescope stays on goose 1.
- **How often.** Of 80 raised heads, 65 chose another goose and 15 did nothing. None was right. Of 79 bodies, all were right, such as goose 33's at (467, 437).

### For the owner to decide

1. **An arrow key throws away a route that's being dragged.** Drag from (10, 75) to (20, 75), in paces, press Up, and drag on to (40, 75). The route is gone, and the rest of the drag draws nothing. The proof only keeps other pointers out.
2. **A flying goose can't be pointed at, and nor can any goose by a finger.** The telescope stays where it was, and a finger sends the walker there. On a phone, the only way to one bird is to click through up to 240.
3. **In a chased winter, the notes can say that the middle watches more than the edge.** Tap the larger flock once a second. At 906 seconds they give 73% for the edge and 76% for the middle. It was so in 83 of 3,080 readings over three winters, by 3 points at most. At that worst reading, the edge still ate less.

### What I tried

- **66 winters without the page,** with flocks from 30 to 120: left alone, standing in three places, a route over the whole marsh, random walks, and chases. I checked every tick's bites, heads and reserves, the roots twice a second, and each October's numbers. No rule broke, nothing panicked, no flight got stuck, and no goose bit from beyond the marsh's edge.
- **Four hurried years in Chromium,** up to 240 geese. Each report's lawns and counts matched a world that was stepped without the page.
- **Input:** a drag released over a button, a key in mid-drag, a double click on "Hurry the winter", a hidden tab, and losing the GPU twice.
- **Sixteen phone sizes** through a second winter, with a young goose in the telescope. No card overlapped another or the walker's ground. In a desktop window of 820 by 530, the hint wraps up over the sea wall, where the walker goes.
- **The gap in hungry bites.** On the route from (3, 40) to (117, 40), 39 of 16,815 were of grass under 14 high, and so had less than 12 extra. I saw no harm.
- **Five slips, planted together in a copy,** which `stet prove` passed: a second small bite in one tick, a bite at every tick, a new goose that waits up to an hour for its first watch, a report that counts one flock's geese, and a drag that draws nothing. None is in the program.

I couldn't try a real GPU, a real phone or a Mac.
