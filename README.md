# The Goose Lawn

The Goose Lawn is a small world to watch and to walk in, on a web page. It shows how geese mow a marsh into the grass that they like, and how one person's habits change where they do it.

Two flocks of barnacle geese spend the winter on a salt marsh. Short regrowth feeds them better than tall grass, so they go back to where they've grazed, and mow it into lawns. You're the walker in the red coat. When one goose sees you, heads rise across the flock in a wave. The geese remember where you go, so by April your habits are printed on the marsh as rough margins between the lawns.

## Running it

The program is written in Stet, and needs a browser that has WebGPU. Run these commands in the project's top folder.

    stet run      # serves the page at http://127.0.0.1:8080
    stet prove    # proves the claims, in about a minute
    stet test     # runs the tests, which can take 20 minutes, since some draw the page in software

Nothing is saved, so a reload begins a new marsh.

## Seeing a winter through

Open the page, press **Hurry the winter**, and touch nothing else. The notes at the top left count off the months, while the walker paces the sea wall. The telescope at the top right follows one goose. After about 100 seconds it's April, and the flocks fly north. Some two seconds later the telescope's goose is out of sight, and this report takes the telescope's place:

> **The geese have gone north**
>
> They left 35% of the marsh as lawn: 0% of the ground near your usual walks, and 39% of the rest.
>
> You never put them to flight.
>
> Of 140 geese, 51 left fat and 0 thin.
>
> Fat geese bring young, and thin ones seldom return.
>
> 165 will be back in October, 25 of them young.

In a hurry the report shows for only about 14 seconds, so press the button again to read it at leisure. Then it's October, and the geese come back with their young.

In the next winter, try taking part.

- Tap the marsh, or use the arrow keys, to walk somewhere and stand there.
- Drag, or hold Shift with the arrow keys, to draw a route that the walker will pace.
- Point at a goose, or click the telescope, to follow that bird and see why it watches as long as it does.
- Press **Where they fear you** to hatch the ground that the geese mistrust.

The next two sections give all the program's rules. Places are measured in paces, and grass in blades. A tick is one step of the world, and there are 60 in a second. Times are the marsh's own, so a hurry changes no result.

## What is proved

The rules in this section are proved for every goose at every tick, and for any input. The proofs are about the world, and not about the page that shows it. No proof says that a step can't panic, since indexes and the ranges of numbers are checked at run time wherever they aren't proved.

### Eating

- **A goose never eats while its head is up.** It eats only on the ground, between watches, with its neck all the way down. A neck moves one notch at a tick and can't fall during a watch, so it can't be dropped just for a bite. A goose may take a last bite, with its neck still down, in the tick when it's put to flight.
- **Every bite removes exactly the grass that the goose gains,** from one patch and no other. Nothing else shortens the grass. All that has ever grown is either standing or was eaten by a goose, even one that never came back.
- **Roots are never eaten.**
- **Tender regrowth feeds a goose better.** Grass that's 160 to 450 high, out of 1000, gives a larger bite than any that's 500 or more. That compares two ordinary bites, or two hungry ones.
- **Only a hungry goose takes a larger bite.** A goose is hungry in March of any winter, young or grown, while its reserves are under 12,000. That's judged just before each bite, so hunger stops at 12,000, and begins again if flying takes the goose back under. A hungry bite is 12 blades more than an ordinary bite of the same grass, or all that's above the roots if that's less. So it's never smaller than an ordinary one, and on bare ground it's nothing.
- **No goose gains more in a tick than the largest bite,** which is 32 blades, or 44 if it's hungry.

### Watching

- **A goose decides how long to watch from its own neighbors and its last fright.** Ten times a second, it counts how many of its eight sides have a goose nearby, of either flock and not in the air. Each watch is set from that fright and its latest count, which may be five ticks old.
- **The edge and the frightened watch longer.** Other things being equal, a watch is set longer with neighbors on fewer sides, and longer after a new fright than after none. A worse or fresher fright never sets it shorter, and a fright wears off in 30 seconds. Each watch is set at between half a second and nine.
- **No watch that's due is skipped.** After it, the next is due in six seconds at most.
- **A goose never ends a watch sooner than it decided to, unless its flock flies.** A fright begins a new watch, unless the one under way would last longer.
- **The geese's fear of a place never grows in April or summer,** wherever you walk.

### Reserves, and who comes back

- **Within a winter, a goose's reserves rise only by what it eats, and fall only by flying.** A bite adds all that it gains. A tick that ends with the goose in the air costs one blade, but reserves never go below nothing. A goose that's waiting for its turn to rise isn't in the air yet. Reserves don't change from the end of March until October, when every goose begins with none.
- **Only thin geese are lost.** A goose that leaves with 20,000 blades or more is fat, and one with under 12,000 is thin. Each flock is settled separately, and every goose that isn't thin comes back. If that's fewer than 30, the thin ones with the most reserves make up 30, the lower number first in a tie. The others are gone for good. A goose comes back as it left, but grown up and with no reserves.
- **A flock always has 30 to 120 geese.** It brings one young goose for every two fat ones, rounded down, as far as there's room.
- **Geese appear and vanish only as October begins.**
- **A goose keeps its number for life, and no number is used twice.** The young take the next ones, beginning with the flock that started with 90.

### The report

- **The report is of the last tick of March.** Its lawns and its counts of geese stay the same through April and summer, wherever you walk.
- **October begins with just as many geese, and as many young, as the report promised.** The counts of the geese that left, and of the fat and the thin, are right for each flock.
- **Ground is near your usual walks just when you've been within 15 paces of it for a minute or more of this winter.** That's measured to the middle of each square pace. Walking and standing count alike, by day or night, and separate visits add up, in October as in March. A winter runs from the start of October, or from the page's opening, to the end of March, so April, summer and earlier winters don't count. The count only observes you, and changes nothing that a goose or the grass does.
- **Each figure for lawns is the share of its own ground that's lawn,** rounded down, and has its right place in the sentence. The report says "You had no usual walks." just when no grass is near them, as happens if a route is so long that no ground gets its minute.

### Drawing a route

- **While one finger or pointer is drawing a route, no other finger or pointer, and no arrow key, can restart it, add to it or end it.**
- **The repeats of a held arrow never take a dot from a route,** with or without Shift. A tap's one place isn't a route.
- **Outside a drag, a fresh plain arrow always sends you four paces on,** within the marsh. So does a repeat, if you have no route.

To read the claims, start with `World.step` in world.stet. Those on a bite are in grazing.stet, on who comes back in migration.stet, on the report in notebook.stet, and on routes in steering.stet. The compiler also checks that the running page can't take a bite, move a head, change a goose's reserves, bring a flock back, grow grass or count a walk outside that step.

## What is only tested

Tests check the rules in this section on examples, and no proof covers them.

### The year

- Each month passes as one day, and a year takes just under ten minutes. The geese roost on the estuary at night, and fly north in April. The lawns grow over in summer, and a worn path heals.
- The flocks change out of sight, and the young fly in with their flock.
- **Hurry the winter** runs the marsh five times as fast, until it's pressed again.

### The geese and the grass

- Flocks return to their lawns, and ground that's walked stays rough. The geese's fear of a place grows in winter, by day and night. It also fades, so the hatching may show other ground than your usual walks.
- If you go too close, a grazing flock takes off. Standing still worries it less. A roosting flock takes fright but stays afloat, since the water is its refuge.
- Geese at the edge watch more and eat less on average, and push their way to the middle. In a flock that's chased, the middle may watch a little more than the edge.
- A new goose's first watch comes soon, and only a fright or a flight begins one early. A goose's watch is set afresh from when its flock takes off until it lands.
- Reserves begin at nothing, and what a goose ate before the page opened counts toward the first winter.
- Neither reserves nor youth change anything that a goose does, but for the size of a hungry bite. A hungry goose bites no more often than another. Grass that's under 14 high hasn't the whole 12 extra blades to give it.
- The proofs about eating don't say that the geese eat at all, how often or where they bite, just how large an ordinary bite is, or how fast grass grows.
- The proofs about watching don't say how near is nearby, which side a neighbor is on, how frightening the walker is, or how an alarm passes on in a wave. None says how a flock flies.

### Walking

- A tap sends you to stand somewhere, and a drag draws a route. You pace a route until you choose another, by a new tap, drag or press of an arrow. A touch that's cancelled, as by an incoming call, leaves its route as far as it was drawn.
- Shift and an arrow draw a route too. They go on from the end of the last route that the keys drew, however old it is, until a plain arrow, a tap or a drag ends it.
- You wade at half speed.
- A press with the right button, or with Ctrl held, is left to the browser. So is an arrow with Alt, Ctrl or Meta.
- The proofs about routes rely on the page to tell pointers apart, and to tell a repeat from a press.

### The telescope

- You can point at any part of a goose that you can see, and where geese overlap you get the one in front. With no goose under the pointer, you get the nearest whose body is within two paces, if there is one. A goose in the air can't be pointed at, and nor can what it hides. A finger only walks, and chooses no goose.
- Clicking the telescope shows every goose before any comes round again.
- The telescope stays on its goose over the summer. If that one doesn't come back, it moves to the lowest number that does, in either flock.
- It shows the goose's reserves, on a bar with marks for thin and fat. During a watch, it shows how long the goose decided on, and the neighbors that it had then.
- A goose that would be eating, but whose flock isn't grazing, is "waiting for the others". A hungry one is "feeding hungrily", in place of "cropping the lawn" or "tugging at tall grass".
- A gold pin touches the back of the goose that's followed, on the marsh and in the eyepiece, and keeps clear of its face. If another goose hides that spot, the pin moves toward the tail. If others hide everything from there to the tail, as they may in the air, the pin is drawn over them. Pointing and the pin are checked against the painted geese, in crowds from a whole year.

### The notes and the report

- The report appears in April, once the telescope's goose has flown out of sight and the telescope has gone. It lasts until October begins, and the telescope comes back a little later, with its goose. On a marsh that's left alone, it's April at 505 seconds with no report yet, and the report is up at 512. At 581 it's October and neither shows, and at 587 the telescope is back.
- The report counts the times that you put the geese to flight, and adds up the two flocks' geese in its sentences about them.
- The notes give figures for the edge and the middle, which count all of a hungry bite.
- The proofs about lawns don't say where each patch lies, which are grassy, or how short a lawn is.

### The picture

- The page draws the world and shows its figures. Tests look in the picture for the geese, their necks and bellies, the pin, the walker, lawns, rough grass, the worn path, night and weather.
- A goose's belly fills out with its reserves. The young are smaller for one winter, with dark brown backs in place of gray. Their white faces and bellies and dark necks stand out from any grass.
- A narrow window follows the walker, but keeps still during a drag. A window that's over four times as wide as it's tall gets margins, to keep the north out of sight.
- On a phone, upright or on its side, the cards keep clear of each other and of anywhere that the walker can stand. Ten sizes are tried, from 320 by 480 up. But in a short window, such as 820 by 530, the hint may cover the walker on the sea wall.

## The code

The code is all in site/src. Start with world.stet, which steps the marsh, the walker and the flocks on the CPU. flock.stet steps one flock, whose grazing and flying are in flock/, and migration.stet brings it back from the north with its young. picture/scene.stet draws the world, with no images, since every shape is cut out by a shader. play.stet runs the world and its picture, and hands the input to steering.stet and telescope.stet. app.stet is the page.

A module's tests are beside it, and helpers.tests has the fixtures that they share. The tests that open the page are in page_tests/, by subject, and their helpers are in app.tests.

Of Stet's page parts, the program uses tooltips. It leaves out the standard look, which is for documents and forms, and shortcuts, since the arrow keys steer the walker and there are no commands to list.
