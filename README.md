# The Goose Lawn

Two flocks of barnacle geese spend the winter on a salt marsh. Short regrowth feeds them better than tall grass, so they go back to where they've grazed, and mow it into lawns. You're the walker in the red coat. One goose sees you, and heads rise across the flock in a wave. The geese remember where you go, so by April your habits are printed on the marsh as rough margins between the lawns.

Each month passes as one day, and a year takes ten minutes. The geese roost on the estuary at night and fly north in April. The lawns grow over in summer, and then another winter begins.

- **Tap** to walk somewhere and stand there, or use the arrow keys. Go too close, and a flock takes off. Standing still worries them less.
- **Drag** to draw a route, which you'll pace until you choose another.
- **Point at a goose,** or click the telescope, to follow one bird and see why it watches as long as it does.
- **Where they fear you** hatches the ground that the geese mistrust. **Hurry the winter** runs it five times as fast.

It's written in Stet, and needs a browser that has WebGPU.

    stet run      # serves it at http://127.0.0.1:8080
    stet prove    # proves the claims
    stet test     # runs the tests, which takes a few minutes, since some draw the page in software

## Your usual walks

In April, a report says how much of the marsh is lawn near your usual walks, and how much elsewhere.

- Ground is near your usual walks if you were within 15 paces of it for a minute or more, in all, during that winter. That's measured to the middle of each square pace.
- Walking and standing count alike, by day or night. Separate visits add up, and October counts as much as March.
- Time is the marsh's own, and the report is of the last moment of March, so hurrying the winter changes nothing.
- A winter runs from the start of October, or from the page's opening, to the end of March. April, summer and earlier winters don't count.
- If no grassy ground qualifies, there's nothing to compare, and the report says "You had no usual walks."

The geese's own memory of you fades, so the hatching may show other ground.

## Its rules

These are **proved,** in grazing.stet, vigilance.stet, walks.stet, lawns.stet and world.stet:

- **A goose never eats while its head is up.** A bite takes nothing during a watch, or while the neck is raised at all.
- **Every bite removes exactly the grass that the goose gains,** from one patch and no other. All the grass that has ever grown is either standing or was grazed.
- **Roots are never eaten.** No patch ever has less than its roots.
- **Tender regrowth feeds a goose better.** Grass that's 160 to 450 high, out of 1000, gives a larger bite than any that's 500 or more.
- **A goose decides how long to watch from its own neighbors and its last fright.** With neighbors on fewer sides, a watch is longer. A new fright lengthens it, a worse or fresher one never gives a shorter watch, and a fright wears off in 30 seconds. Each watch is set at between half a second and nine, though a fright or a flight begins it afresh.
- **Ground is near your usual walks just when you've been near it for a minute of this winter.** The count is blank when the page opens, and begins again with each winter. Every tick from October to March adds to all the patches within 15 paces of the walker, and no others. A patch is usual once it has a minute. There's a figure for your usual walks just when some grass is usual.
- **Keeping that count changes nothing that a goose or the grass does.** Whatever the count holds, a step comes out the same in everything but the count itself and the report's figures.

These are **only tested:**

- Counting a goose's neighbors, judging how frightening the walker is, and passing the alarm on in a wave.
- Geese at the edge watch more and eat less on average, and push their way to the middle.
- Flocks return to their lawns, and ground that's walked stays rough.
- What all the geese have eaten adds up to what the marsh has lost, however they're chased.
- Walking, flying, the calendar, where each patch lies, and the figures on the page, including that hurrying doesn't change the report.
- The picture. Page tests look in it for the geese and their necks, the walker, lawns, rough grass, the worn path, night and weather.

## The code

It's all in site/src. Start with world.stet, which steps the marsh, the walker and the flocks on the CPU. picture/scene.stet draws them, with no images, since every shape is cut out by a shader. play.stet joins the two and takes the input, and app.stet is the page.

Of Stet's page parts, it uses tooltips. It leaves out the standard look, which is for documents and forms, and shortcuts, since the arrow keys steer the walker and there are no commands to list.
