# The Goose Lawn

Two flocks of barnacle geese spend the winter on a salt marsh. Short regrowth feeds them better than tall grass, so they go back to where they've grazed, and mow it into lawns. You're the walker in the red coat. One goose sees you, and heads rise across the flock in a wave. The geese remember where you go in winter, so by April your habits are printed on the marsh as rough margins between the lawns.

Each month passes as one day, and a year takes ten minutes. The geese roost on the estuary at night and fly north in April. The lawns grow over in summer, and then another winter begins, with the geese that come back and their young. Nothing is saved, so a reload begins a new marsh.

- **Tap** to walk somewhere and stand there, or use the arrow keys. Go too close, and a grazing flock takes off. Standing still worries them less. A roosting flock takes fright but stays afloat, since the water is its refuge.
- **Drag** to draw a route, or hold Shift with the arrow keys. You'll pace it until you choose another, by a new tap, drag or press of an arrow. The repeats of a held arrow never end it, and the arrows do nothing during a drag. Shift and an arrow go on from the end of the last route that the keys drew, until a plain arrow, a tap or a drag ends it. A press with the right button, or with Ctrl held, is left to the browser.
- **Point at a goose,** or click the telescope, to follow one bird, and see its reserves and why it watches as long as it does. Any part of it that you can see will do, and where geese overlap you get the one in front. With no goose under the pointer, you get the nearest whose body is within two paces, if there is one. A goose in the air can't be pointed at, and nor can what it hides. A finger only walks. During a watch, you see how long it decided on, and the neighbors that it had then. A goose that would be eating, but whose flock isn't grazing, is "waiting for the others".
- **The gold pin** touches the back of the goose that's followed, on the marsh and in the eyepiece, and keeps clear of its face. If another goose hides that spot, the pin moves toward the tail. If others hide everything from there to the tail, as they may in the air, the pin is drawn over them.
- **Where they fear you** hatches the ground that the geese mistrust. **Hurry the winter** runs it five times as fast.

It's written in Stet, and needs a browser that has WebGPU.

    stet run      # serves it at http://127.0.0.1:8080
    stet prove    # proves the claims
    stet test     # runs the tests, which takes a few minutes, since some draw the page in software

## Your usual walks

In April, a report says how much of the marsh is lawn near your usual walks, and how much elsewhere. It lasts through April and summer, so a hurry shortens it too.

- Ground is near your usual walks if you were within 15 paces of it for a minute or more, in all, during that winter. That's measured to the middle of each square pace.
- Walking and standing count alike, by day or night. Separate visits add up, and October counts as much as March.
- Time is the marsh's own, and the report is of the last moment of March, so hurrying the winter changes nothing.
- A winter runs from the start of October, or from the page's opening, to the end of March. April, summer and earlier winters don't count.
- If no grassy ground qualifies, there's nothing to compare, and the report says "You had no usual walks." A route may be so long that no ground gets its minute.

The geese's own memory of you fades, so the hatching may show other ground.

## Who comes back

Each winter decides the next one's flocks.

- Every goose has **reserves,** in blades. They begin at nothing, and again with each October. What it ate before the page opened counts toward the first winter.
- A bite adds just what it gains. A tick that ends with the goose in the air costs one blade, which is 60 a second, but reserves never go below nothing. A goose that's waiting for its turn to rise isn't in the air yet.
- Reserves stay as they are from the last moment of March until October. They change nothing that a goose does, with one exception: a hungry goose's bite, below.
- A goose that leaves with 20,000 or more is **fat,** and one with under 12,000 is **thin.** Its belly fills out as it goes, and the telescope has a bar with both marks.
- Each flock is settled separately. Every goose that isn't thin comes back. If that's fewer than 30, the thin ones with the most reserves make up 30, the lower number first in a tie. The others are gone for good.
- A flock brings one young goose for every two fat ones, rounded down, but only as many as keep it within 120. The young are smaller for one winter, with dark brown backs in place of gray, and otherwise like any other goose. Their white faces and bellies and dark necks stand out from any grass.
- The flocks change out of sight, as October begins, to just what April's report promised. A window that's over four times as wide as it's tall gets margins, to keep the north out of sight. A goose keeps its number for life. The young take the next numbers never yet used, beginning with the flock that started with 90.
- The telescope stays on its goose over the summer. If that one doesn't come back, it moves to the lowest number that does, in either flock. Clicking it shows every goose before any comes round again.

## A last chance in March

- In March, a goose is **hungry** while its reserves are under 12,000. That's judged just before each bite, so it stops at 12,000, and begins again if flying takes it back under. It goes for the young too, and in every winter. No goose is hungry in any other month.
- A hungry goose's bite is 12 blades larger than an ordinary bite of the same grass. It all counts in its reserves, its blades eaten, and the figures for the edge and the middle.
- Grass that's under 14 high hasn't 12 more to give, and roots are never eaten. There a hungry goose takes all that's above the roots, which on bare ground is nothing.
- It bites no more often than another, and chooses its grass, walks, watches and flies by the same rules.
- The telescope says "feeding hungrily" of it, in place of "cropping the lawn" or "tugging at tall grass".

## Its rules

These are **proved,** for every goose at every tick. A tick is one step of the world, and there are 60 in a second. The proofs are about the world. That the page draws it and shows its figures is only tested. No proof says that a step can't panic: indexes and the ranges of numbers are checked at run time wherever they aren't proved.

### Eating

That the geese eat at all, how often and where they bite, the exact size of an ordinary bite, and how fast grass grows are only tested.

- **A goose never eats while its head is up.** It eats only on the ground, between watches, with its neck all the way down. A neck moves one notch at a tick and can't fall during a watch, so it can't be dropped just for a bite. A goose may take a last bite, with its neck still down, in the tick when it's put to flight.
- **Every bite removes exactly the grass that the goose gains,** from one patch and no other. Nothing else shortens the grass. All that has ever grown is either standing or was eaten by a goose, even one that never came back.
- **Roots are never eaten.**
- **Tender regrowth feeds a goose better.** Grass that's 160 to 450 high, out of 1000, gives a larger bite than any that's 500 or more. That compares two ordinary bites, or two hungry ones.
- **Only a thin goose in March takes a larger bite.** It gets 12 blades more, or all that's above the roots if that's less. So it never gets less than another would from the same grass.
- **No goose gains more in a tick than the largest bite,** which is 32 blades, or 44 if it's hungry.

### Watching

- **A goose decides how long to watch from its own neighbors and its last fright.** Ten times a second, it counts how many of its eight sides have a goose nearby, of either flock and not in the air. Each watch is set from that fright and its latest count, which may be five ticks old. How near is nearby, and which side a neighbor is on, are only tested.
- **The edge and the frightened watch longer.** Other things being equal, a watch is set longer with neighbors on fewer sides, and longer after a new fright than after none. A worse or fresher fright never sets it shorter, and a fright wears off in 30 seconds. Each watch is set at between half a second and nine.
- **No watch that's due is skipped.** After it, the next is due in six seconds at most. That a new goose's first comes soon, and that only a fright or a flight begins one early, are only tested.
- **A goose never ends a watch sooner than it decided to, unless its flock flies.** A fright begins a new watch, unless the one under way would last longer. That a goose's watch is set afresh from when its flock takes off until it lands is only tested.

### From one winter to the next

- **Within a winter, reserves rise only by what a goose eats, and fall only by flying,** at one blade for each tick in the air. They don't change from the end of March until October, when every goose begins with none. That what a goose ate before the page opened counts, and that reserves change nothing that a goose does but a hungry one's bite, are only tested.
- **Only thin geese are lost,** and a thin one only comes back to make up 30. None is passed over for a thinner one of its flock, or in a tie for a higher number. A goose comes back as it left, but grown up and with no reserves.
- **A flock always has 30 to 120 geese.** It brings one young goose for every two fat ones, as far as there's room.
- **Geese appear and vanish only as October begins.** That this is out of sight, and that the young fly in with their flock, are only tested.
- **A goose keeps its number, and no number is used twice.** The young take the next ones, beginning with the flock that started with 90.
- **The geese's fear of a place never grows in April or summer,** wherever you walk. That it fades, and that it grows in winter by day and night, are only tested.

### The report

- **The report is of the last tick of March.** Its lawns and its counts of geese stay the same through April and summer, wherever you walk.
- **October begins with just as many geese, and as many young, as the report promised.** Its totals of the geese that left, and of the fat and the thin, are proved for each flock. Adding those up, and the wording about the geese, are only tested.
- **Ground is near your usual walks just when you've been within 15 paces of it for a minute of this winter.** The count is blank when the page opens, and begins again each October. Keeping it changes nothing that a goose or the grass does.
- **Each figure for lawns is the share of its own ground that's lawn,** rounded down, and has its right place in the sentence. The report says "You had no usual walks." just when no grass is near them. Where each patch lies, which are grassy, and how short a lawn is are only tested.

### Drawing a route

- **While one finger or pointer is drawing a route, no other finger or pointer, and no arrow key, can restart it, add to it or end it.** That a drag draws the route at all, that the page tells pointers apart, and that it leaves a Ctrl-click alone are only tested.
- **The repeats of a held arrow never take a dot from a route,** with or without Shift. A tap's one place isn't a route. Outside a drag, a fresh plain arrow always sends you four paces on, within the marsh, and so does a repeat if you have no route. That Shift and an arrow draw at all, and that the page tells a repeat from a press, are only tested.

To read the claims, start with `World.step` in world.stet. Those on a bite are in grazing.stet, on the report in notebook.stet, and on drawing in steering.stet. The compiler also checks that the running page can't take a bite, move a head, change a goose's reserves, bring a flock back, grow grass or count a walk outside that step.

### Only tested

- Judging how frightening the walker is, passing the alarm on in a wave, and when a flock takes off or stays afloat.
- Geese at the edge watch more and eat less on average, and push their way to the middle. In a flock that's chased, the middle may watch a little more than the edge.
- A hungry goose bites no more often than another, and does all else as another would.
- Flocks return to their lawns, ground that's walked stays rough, and a worn path heals in summer.
- Walking, drawing by the keys, flying, the length of the year, and when the geese roost and migrate.
- The report's count of the times that you put them to flight, the figures for the edge and the middle, what the telescope says, and which goose it follows. Pointing and the pin are checked against the painted geese, in crowds from a whole year.
- The picture. Page tests look in it for the geese, their necks and bellies, the young in tall grass and on lawn, the pin, the walker, lawns, rough grass, the worn path, night and weather.
- That on a phone, upright or on its side, the cards keep clear of each other and of anywhere that the walker can stand. Ten sizes are tried, from 320 by 480 up.

## The code

It's all in site/src. Start with world.stet, which steps the marsh, the walker and the flocks on the CPU. migration.stet settles who comes back. picture/scene.stet draws them, with no images, since every shape is cut out by a shader. play.stet joins the two and hands the input to steering.stet and telescope.stet, and app.stet is the page.

Of Stet's page parts, it uses tooltips. It leaves out the standard look, which is for documents and forms, and shortcuts, since the arrow keys steer the walker and there are no commands to list.
