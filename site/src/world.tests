import shading { Vec2 }
import ./calendar { Month, ticks_per_second }
import ./grazing { Grass }
import ./helpers { lay_route, numbers_from, percent_lawn, run_for }
import ./telescope
import ./vigilance

// The walker goes off to stand in a corner.
fn quiet_world(seed: Int) -> World {
  var world = World.new(seed)
  world.walker.go_to(vec2(1, 85))
  world
}

fn percent_lawn_around(world: World, at: Vec2) -> Int {
  near = world.marsh.grassy.filter(patch => (marsh.center_of(patch) - at).length() < 9)
  100 * near.count(patch => world.marsh.is_lawn(patch)) / near.size
}

// What the census only samples, this counts at every tick.
data ExactCount { ticks: F64 = 0, watched: F64 = 0, eaten: F64 = 0 }

// Counts what the geese do while they're at the edge, and while they're in the middle.
fn edge_and_middle(edit world: World, seconds: Int) -> (ExactCount, ExactCount) {
  var edge = ExactCount {}, middle = ExactCount {}
  for _ in 0..seconds * ticks_per_second {
    before = world.geese()
    world.step()
    for index, goose in world.geese() {
      edit count = if goose.is_at_edge() { edge } else { middle }
      count.ticks += 1
      if goose.is_watching() { count.watched += 1 }
      count.eaten += F64(goose.grazer.eaten - before[index].grazer.eaten)
    }
  }

  (edge, middle)
}

test "each goose's number leads to its own flock" {
  world = World.new(1)
  expect world.geese().map(goose => goose.number) == List.filled_by(140, k => k + 1)
  for goose in world.geese() { expect world.flock_of(goose.number).geese.has(goose) }
}

test "geese at the edge watch more and eat less than those in the middle" {
  set_time_limit(2m)
  var world = quiet_world(each(1, 2))
  (edge, middle) = edge_and_middle(edit world, 30)
  expect edge.watched / edge.ticks > 1.5 * middle.watched / middle.ticks
  expect edge.eaten / edge.ticks < 0.85 * middle.eaten / middle.ticks
}

test "most geese at the edge get a turn in the middle" {
  set_time_limit(2m)
  var world = quiet_world(1)
  run_for(edit world, 1s)
  var waiting = world.geese().map(goose => goose.neighbors.cover <= 5)
  at_first = waiting.count(is_waiting => is_waiting)
  for _ in 0..50 {
    run_for(edit world, 1s)
    for index, goose in world.geese() {
      site = world.flocks[if index < 90 { 0 } else { 1 }].site()
      if (goose.at - site.center).length() < site.radius * 0.6 { waiting[index] = false }
    }
  }

  expect waiting.count(is_waiting => is_waiting) < at_first / 10
}

test "a flock mows a lawn where it stands, and leaves the far corner rough" {
  set_time_limit(2m)
  var world = quiet_world(1)
  run_for(edit world, 40s)

  // Geese leave the toughest tufts for last, so a young lawn isn't all short.
  expect percent_lawn_around(world, vec2(52, 42)) > 75
  expect percent_lawn_around(world, vec2(10, 74)) == 0
}

test "heads rise in a wave, from the walker's side of a flock to the far side" {
  var world = World.new(1)
  world.walker.go_to(vec2(52, 74))
  var startled_at = List.filled(90, 0)
  for tick in 1..8 * ticks_per_second {
    world.step()
    for index, goose in world.flocks[0].geese {
      if startled_at[index] == 0 and goose.grazer.head.last_fright.strength > 0 {
        expect goose.is_watching()
        startled_at[index] = tick
      }
    }
  }

  in_order = List
    .filled_by(90, k => (-world.flocks[0].geese[k].at.y, startled_at[k]))
    .sorted_by(pair => pair.0)
    .map(pair => pair.1)
  expect in_order.all(tick => tick > 0)
  (near, middle, far) =
    (in_order[..30].sum() / 30, in_order[30..60].sum() / 30, in_order[60..].sum() / 30)
  expect near + 15 < middle and middle + 15 < far
}

test "a walker who keeps their distance frightens nobody" {
  var world = quiet_world(1)
  run_for(edit world, 15s)
  expect world.geese().all(goose => goose.grazer.head.last_fright.strength == 0)
}

test "a flock that's walked into flies off, and settles far from the walker" {
  set_time_limit(2m)
  var world = World.new(1)
  world.walker.go_to(vec2(52, 42))
  run_for(edit world, 9s)
  expect world.flocks[0].flushes == 1 and world.flocks[0].geese.all(goose => goose.altitude > 1)

  run_for(edit world, 10s)
  expect world.flocks[0].activity == :grazing
  expect world.flocks[0].geese.all(
    goose => goose.altitude == 0 and (goose.at - world.walker.at).length() > 14
  )
}

test "once lawns have had time to regrow, flocks fly back to them far more than chance would have it" {
  set_time_limit(2m)
  var world = quiet_world(each(1, 2)), landings = List<Int>()
  run_for(edit world, 200s)
  for _ in 0..160 * ticks_per_second {
    was_down = world.flocks.map(flock => flock.activity is not :flying(_))
    world.step()
    for index, flock in world.flocks {
      if was_down[index] and world.date.urge() == :feed and flock.activity is :flying(flight) {
        landings.push(percent_lawn_around(world, flight.goal))
      }
    }
  }

  by_chance = percent_lawn(world)
  expect landings.size >= 5 and landings.sum() / landings.size > by_chance * 3 / 2
}

fn run_until(edit world: World, month: Month) {
  while world.date.month != month { world.step() }
}

test "the geese sleep on the water, leave in April, and come back to a marsh that has grown over" {
  set_time_limit(5m)
  var world = World.new(1)
  run_until(edit world, :november)
  run_for(edit world, 3s)
  expect world.geese().all(goose => goose.is_afloat())

  run_until(edit world, :summer)
  expect world.geese().all(goose => goose.at.x < -60)

  run_until(edit world, :october)
  expect not world.marsh.grassy.any(patch => world.marsh.is_lawn(patch))
  run_for(edit world, 25s)
  expect world.flocks.all(flock => flock.activity == :grazing)
}

test "a path that's given up lasts the winter, and heals over the summer" {
  set_time_limit(5m)
  var world = World.new(1)
  world.walker.go_to(vec2(40, 60))
  trodden = marsh.patch_at(vec2(40, 72))
  run_until(edit world, :summer)
  expect world.habits.wear[trodden] > 0.3

  run_until(edit world, :october)
  expect world.habits.wear[trodden] == 0
}

// What each goose has eaten by the second April, given the second and the place of each tap.
fn eaten_in_two_winters(taps: [(Int, Vec2)]) -> List<Int> {
  var world = World.opening(1)
  while world.date.winter < 2 or world.date.month != :april {
    for (second, at) in taps {
      if world.tick == second * ticks_per_second { world.walker.go_to(at) }
    }

    world.step()
  }

  world.geese().map(goose => goose.grazer.eaten)
}

test "standing on the marsh while the geese are in the north changes nothing that they eat" {
  set_time_limit(5m)
  back_to_wall = (555, vec2(60, 85))
  expect eaten_in_two_winters([(520, vec2(55, 42)), back_to_wall])
    == eaten_in_two_winters([back_to_wall])
}

test "their fear of where the walker stays fades from April, and is back by November" {
  set_time_limit(5m)
  spot = vec2(55, 42)
  var world = World.opening(1)
  world.walker.go_to(spot)
  for (month, percent) in [(Month.april, 93), (:october, 64), (:november, 93)] {
    run_until(edit world, month)
    expect (world.habits.unease_at(spot) * 100 - F32(percent)).abs() < 1
  }
}

test "over a winter, the side that's walked stays rough and the other becomes lawn" {
  set_time_limit(5m)
  (walked_x, quiet_x) = each((28, 92), (92, 28))
  var world = World.new(1)
  lay_route(edit world.walker, [vec2(F32(walked_x), 75), vec2(F32(walked_x), 10)])
  run_until(edit world, :april)

  lawns = world.marsh.grassy.filter(patch => world.marsh.is_lawn(patch)).map(marsh.center_of)
  expect lawns.count(at => (at.x - F32(walked_x)).abs() < 12) < 50
  expect lawns.count(at => (at.x - F32(quiet_x)).abs() < 12) > 500
}

test "however the geese are chased, none eats with its head up, and the grass all adds up" {
  set_time_limit(5m)
  var world = World.new(each(1, 2, 3))
  for tick in 0..150 * ticks_per_second {
    if tick % 300 == 0 {
      world.walker.go_to(world.flocks[tick / 1800 % 2].destination())
    }

    before = world.geese()
    world.step()
    for index, goose in world.geese() {
      if goose.grazer.head.lift > 0 or goose.altitude > 0 {
        expect goose.grazer.eaten == before[index].grazer.eaten
      }
    }

    expect world.geese().sum(goose => goose.grazer.eaten) == world.marsh.sward.grazed
  }

  expect world.flocks.sum(flock => flock.flushes) >= 3 and world.marsh.sward.grazed > 0
}

test "in a quiet winter or a harried one, no goose that stays on the ground has a watch cut short" {
  set_time_limit(5m)
  is_chased = each(false, true)

  // For each goose, this is the tick that it has decided to watch until, since it last landed.
  var world = World.opening(1), watches_until = List.filled(140, 0)
  for tick in 0..500 * ticks_per_second {
    if is_chased and tick % ticks_per_second == 0 {
      world.walker.go_to(world.flocks[0].site().center)
    }

    world.step()
    for index, goose in world.geese() {
      ends_at = tick + goose.grazer.head.watch_left
      is_standing = goose.footing == :standing
      if is_standing { expect ends_at >= watches_until[index] }
      watches_until[index] = if is_standing { ends_at } else { 0 }
    }
  }
}

test "flying sets a watch afresh at every tick, and on the ground only a fright prolongs one" {
  set_time_limit(2m)
  var world = World.new(1), landings = 0
  world.walker.go_to(vec2(52, 42))
  for _ in 0..30 * ticks_per_second {
    were = world.geese()
    world.step()
    for index, goose in world.geese() {
      (head, was) = (goose.grazer.head, were[index])
      if was.footing != :standing {
        expect head.watch_left == vigilance.watch_ticks(goose.neighbors.cover, head.last_fright)
        if goose.footing == :standing { landings += 1 }
      } else if goose.footing == :standing and head.last_fright.age > 1 {
        is_due = was.grazer.head.watch_left == 0 and was.grazer.head.graze_left == 0
        if not is_due {
          expect head.watch_left == max(was.grazer.head.watch_left - 1, 0)
        }
      }
    }
  }

  expect landings >= 90
}

// The model of a tick's growth, in which each grassy patch has its turn once a second.
fn grown_by_hand(before: Marsh, tick: Int, month: Month) -> List<Grass> {
  var patches = copy before.sward.patches
  for turn in tick % 60..before.grassy.size by 60 {
    edit grass = patches[before.grassy[turn]]
    if grass < 1000 {
      grass += if month == :summer { 16 } else if grass < 480 { 2 } else { 1 }
    }
  }

  patches
}

// This measures the patches themselves, and not the sward's count of what was grazed.
fn step_and_weigh(edit world: World) -> Int {
  before = copy world
  world.step()
  had_eaten = Map.of(before.geese(), goose => (goose.number, goose.grazer.eaten))
  var gained = 0, lost = 0, eaters = List<Vec2>()
  for goose in world.geese() {
    gain = goose.grazer.eaten - (had_eaten.get(goose.number) else 0)  // The young are new.
    gained += gain
    if gain > 0 { eaters.push(goose.at) }
  }

  for patch, ungrazed in grown_by_hand(before.marsh, world.tick, world.date.month) {
    loss = ungrazed - world.marsh.sward.patches[patch]
    if loss == 0 { continue }
    lost += loss

    // A goose reaches 1.3 paces, and a patch's corner is 0.71 from its middle.
    expect loss > 0 and eaters.any(at => (at - marsh.center_of(patch)).length() < 2.01)
  }

  expect lost == gained
  gained
}

test "into a second winter, the marsh loses just what the geese gain, and only within their reach" {
  set_time_limit(10m)
  var world = World.new(4), rng = random.new(4), gained_by_winter = [0, 0]
  for _ in 0..700 * ticks_per_second {
    if rng.below(20 * ticks_per_second) == 0 { wander(edit world.walker, edit rng) }
    gained = step_and_weigh(edit world)
    gained_by_winter[world.date.winter - 1] += gained
  }

  expect gained_by_winter.all(gained => gained > 0)
}

// The model of cover. It has no angles, and puts each neighbor on the side that points most its
// way.
fn cover_by_hand(at: Vec2, geese: [Goose]) -> Int {
  sides = [(1, 0), (1, 1), (0, 1), (-1, 1), (-1, 0), (-1, -1), (0, -1), (1, -1)]
  var covered = Set<(Int, Int)?>()
  for other in geese {
    way = other.at - at
    if other.footing == :airborne or not (0 < way.length() < 6.2) { continue }
    covered.add(sides.max_by(((x, y)) => way.dot(vec2(F32(x), F32(y)).normalize_or_zero())))
  }

  covered.size
}

test "when two flocks mingle and fly off, each goose counts the grounded geese of both" {
  var world = World.new(1), were_some_up = false
  world.flocks[1] = Flock.new(91, 50, vec2(64, 46), edit world.rng)
  world.walker.go_to(vec2(52, 42))
  for _ in 0..12 * ticks_per_second {
    before = world.geese()
    world.step()
    for index, goose in world.geese() {
      if goose.clock % 6 != 0 { continue }
      expect goose.neighbors.cover == cover_by_hand(before[index].at, before)
    }

    if 0 < before.count(goose => goose.footing == :airborne) < 50 { were_some_up = true }
  }

  expect were_some_up
}

test "the census agrees with a count that's made at every tick" {
  set_time_limit(2m)
  var world = quiet_world(1)
  (edge, middle) = edge_and_middle(edit world, 20)
  for (counted, exact) in [(world.census.edge, edge), (world.census.middle, middle)] {
    expect (F64(counted.percent_watching()) - 100 * exact.watched / exact.ticks).abs() < 3
    expect (F64(counted.eaten_per_second()) - 60 * exact.eaten / exact.ticks).abs() < 4
  }
}

// Sends the walker to stand somewhere, or to pace between a few places that are close together.
fn wander(edit walker: Walker, edit rng: Rng) {
  start = vec2(F32(rng.float()) * 140 - 10, F32(rng.float()) * 100 - 5)
  nearby =
    List.filled_by(rng.below(3), _ => start + vec2(F32(rng.float()), F32(rng.float())) * 40 - 20)
  lay_route(edit walker, [start] + nearby)
}

// The model has a stopwatch on every seventh patch, and a calendar of its own: the page opens 20
// seconds into a year of 597, whose first 520 are winter.
test "wherever the walker wanders, ground is usual just when it has had a minute of this winter" {
  set_time_limit(10m)
  var world = World.opening(1), rng = random.new(each(1, 2, 3))
  patches = List.filled_by(marsh.patch_count / 7, k => k * 7)
  places = patches.map(patch => vec2(F32(patch % 120) + 0.5, F32(patch / 120) + 0.5))
  var stopwatches = List.filled(patches.size, 0), was_any_usual = false
  for tick in 20 * 60 + 1..800 * 60 {
    if rng.below(35 * 60) == 0 { wander(edit world.walker, edit rng) }
    world.step()

    tick_of_year = tick % (597 * 60)
    if tick_of_year == 0 { stopwatches.fill(0) }
    for k, edit ticks in stopwatches {
      if tick_of_year < 520 * 60 and (places[k] - world.walker.at).length() <= 15 { ticks += 1 }
      is_usual = ticks >= 60 * 60
      expect world.walks.is_usual(patches[k]) == is_usual
      if is_usual { was_any_usual = true }
    }
  }

  expect was_any_usual
}

fn run_to_end_of_march(edit world: World) {
  while not world.date.is_last_tick_of_winter() { world.step() }
}

// These figures were recorded from a run, so they show any change in what the geese eat.
test "a winter that's left alone has one hungry goose in March, and ends with 35% lawn" {
  set_time_limit(5m)
  var world = World.opening(1)
  run_until(edit world, :march)
  expect world.geese()[0].grazer.reserves == 18_112 and world.marsh.sward.grazed == 2_922_995
  expect world.geese().count(goose => goose.grazer.is_hungry(:march)) == 1

  run_until(edit world, :april)
  expect world.lawns_left == Lawns { percent: 35, percent_near_walks: 0, percent_elsewhere: 39 }
}

// With no goose hungry, these recorded figures depend on ordinary bites alone.
test "if the walker keeps to a corner all winter, no goose is ever hungry" {
  set_time_limit(5m)
  var world = World.opening(1)
  world.walker.go_to(vec2(1, 85))
  while world.date.month != :april {
    expect not world.geese().any(goose => goose.grazer.is_hungry(world.date.month))
    world.step()
  }

  expect world.geese()[0].grazer.reserves == 24_132 and world.marsh.sward.grazed == 3_926_726
}

test "a goose keeps its reserves from the end of March, and begins October with none" {
  set_time_limit(5m)
  var world = World.opening(1)
  expect world.geese().all(goose => goose.grazer.reserves == goose.grazer.eaten > 0)

  run_to_end_of_march(edit world)
  left = world.geese().map(goose => goose.grazer.reserves)
  expect left[0] == 21_167
  expect world.geese()[0].grazer.eaten == 26_652 and world.marsh.sward.grazed == 3_479_326
  while world.date.month != :october {
    expect world.geese().map(goose => goose.grazer.reserves) == left
    world.step()
  }

  expect world.geese().all(goose => goose.grazer.reserves == 0)
  expect world.geese()[0].grazer.eaten == 26_652
}

fn flock_sizes(world: World) -> List<Int> { world.flocks.map(flock => flock.geese.size) }

fn young_in(flock: Flock) -> List<Int> {
  flock.geese.filter(goose => goose.is_young).map(goose => goose.number)
}

// Runs to the first tick of the next winter, and returns the outlook at the end of March.
fn see_out_winter(edit world: World) -> Outlook {
  run_to_end_of_march(edit world)
  promised = world.outlook()
  run_until(edit world, :october)
  expect world.geese().size == promised.returning
  expect world.geese().count(goose => goose.is_young) == promised.young
  expect world.geese().all(goose => goose.at.x < -60)
  promised
}

test "a viewer who touches nothing gets 25 young, who fly in with their flocks and grow up" {
  set_time_limit(10m)
  var world = World.opening(1)
  expect see_out_winter(edit world)
    == Outlook { geese: 140, fat: 51, thin: 0, returning: 165, young: 25 }
  expect flock_sizes(world) == [111, 54]
  expect world.flocks.map(young_in) == [numbers_from(141, 161), numbers_from(162, 165)]

  run_for(edit world, 30s)
  for goose in world.geese() {
    site = world.flock_of(goose.number).site()
    expect goose.at.x > 0 and (goose.at - site.center).length() < 1.5 * site.radius
    expect goose.grazer.reserves > 0
  }

  _ = see_out_winter(edit world)
  expect world.flocks[0].geese.any(goose => goose.number == 141 and not goose.is_young)
  expect world.flocks.flat_map(young_in)[0] == 166
}

test "geese that are left in peace fill both flocks to 120, and no further" {
  set_time_limit(20m)
  var world = World.opening(1)
  world.walker.go_to(vec2(1, 85))
  expect see_out_winter(edit world)
    == Outlook { geese: 140, fat: 122, thin: 0, returning: 187, young: 47 }
  expect flock_sizes(world) == [120, 67]

  while world.date.winter < 6 {
    _ = see_out_winter(edit world)
    expect flock_sizes(world).all(size => size <= 120)
  }

  expect flock_sizes(world) == [120, 120]
  run_until(edit world, :november)
  run_for(edit world, 3s)
  expect world.geese().all(goose => goose.is_afloat())
  _ = see_out_winter(edit world)
  expect flock_sizes(world).all(size => size <= 120)
}

fn walk_across_the_middle(edit world: World, y: F32 = 40) {
  lay_route(edit world.walker, [vec2(3, y), vec2(117, y)])
}

test "a route across the middle leaves 45 geese thin, and hunger saves goose 1 but not goose 4" {
  set_time_limit(5m)
  var world = World.opening(1)
  walk_across_the_middle(edit world)
  run_to_end_of_march(edit world)
  expect world.geese()[0].grazer.reserves == 12_147
  expect see_out_winter(edit world)
    == Outlook { geese: 140, fat: 0, thin: 45, returning: 95, young: 0 }
  expect flock_sizes(world) == [64, 31]
  expect telescope.goose_for(4, world.geese()).number == 1
}

test "a route two paces farther from the sea leaves 20 geese thin" {
  set_time_limit(5m)
  var world = World.opening(1)
  walk_across_the_middle(edit world, y: 42)
  expect see_out_winter(edit world)
    == Outlook { geese: 140, fat: 0, thin: 20, returning: 120, young: 0 }
}

test "a flock that's chased all winter comes back as 30, and grows again in peace" {
  set_time_limit(20m)
  var world = World.opening(1)
  while not world.date.is_last_tick_of_winter() {
    if world.tick % ticks_per_second == 0 { world.walker.go_to(world.larger_flock().site().center) }
    world.step()
  }

  expect Outlook.of(world.flocks[0].geese).thin == 90
  world.walker.go_to(vec2(1, 85))
  _ = see_out_winter(edit world)
  expect flock_sizes(world)[0] == 30
  expect world.larger_flock().geese.size == flock_sizes(world)[1] > 30

  while world.date.winter < 5 { _ = see_out_winter(edit world) }
  expect flock_sizes(world)[0] > 30
}

// The model has a ledger of every goose that there has ever been, and a calendar of its own.
test "as the flocks shrink and grow, the reserves, the numbers and the grass all add up" {
  set_time_limit(20m)
  var world = World.opening(1)
  var ledger = Map.of(world.geese(), goose => (goose.number, goose.grazer))
  var present = numbers_from(1, 140)
  walk_across_the_middle(edit world)
  for tick in 20 * 60 + 1..(2 * 597 + 30) * 60 {
    if tick == 520 * 60 { world.walker.go_to(vec2(1, 85)) }
    world.step()
    (geese, tick_of_year) = (world.geese(), tick % (597 * 60))
    for goose in geese {
      if tick_of_year == 0 and not present.has(goose.number) {
        expect goose.is_young and goose.number == ledger.size + 1
        ledger[goose.number] = grazing.Grazer.new(goose.grazer.head)
      }

      was = ledger.get(goose.number) else panic("a goose appeared")
      gain = goose.grazer.eaten - was.eaten
      cost = if goose.footing == :airborne { 1 } else { 0 }
      expect goose.grazer.reserves == match tick_of_year {
        0 => 0
        1..=31_199 => max(was.reserves + gain - cost, 0)
        else => was.reserves
      }

      ledger[goose.number] = goose.grazer
    }

    if tick_of_year == 0 { present = geese.map(goose => goose.number) }
    expect geese.map(goose => goose.number) == present
    expect ledger.values().sum(grazer => grazer.eaten) == world.marsh.sward.grazed
  }

  expect ledger.size > 140 and not present.has(4)
}

// The model keeps its own fading total of the blades that were eaten, from the grass and not from
// the geese.
fn expect_census_to_follow_the_grass(edit world: World) {
  var by_hand = world.census.edge.eaten + world.census.middle.eaten
  for _ in 0..30 * ticks_per_second {
    grazed = world.marsh.sward.grazed
    world.step()
    if world.tick % 15 == 0 and world.flocks.any(flock => flock.activity == :grazing) {
      by_hand *= 0.99
    }

    by_hand += F64(world.marsh.sward.grazed - grazed)
    expect (world.census.edge.eaten + world.census.middle.eaten - by_hand).abs() < by_hand / 20
  }
}

test "the census counts just what's eaten, in a winter that has lost geese or gained them" {
  set_time_limit(10m)
  var world = World.opening(1)
  if each(false, true) { walk_across_the_middle(edit world) }
  run_until(edit world, :april)
  world.walker.go_to(vec2(1, 85))
  run_until(edit world, :october)
  expect_census_to_follow_the_grass(edit world)
}

test "the census counts all of a hungry goose's bite" {
  set_time_limit(5m)
  var world = World.opening(1)
  walk_across_the_middle(edit world)
  run_until(edit world, :march)
  run_for(edit world, 15s)
  expect_census_to_follow_the_grass(edit world)
  expect world.geese().count(goose => goose.grazer.is_hungry(world.date.month)) > 70
}

// The model of a bite.
fn bite_by_hand(leaf: Int, is_hungry: Bool) -> Int {
  ordinary = if leaf < 160 { leaf / 5 } else { 32 - max(leaf - 450, 0) * 12 / 550 }
  if is_hungry { min(ordinary + 12, leaf) } else { ordinary }
}

// This goes by what each patch lost, so it judges the bites that had no other within reach of them.
test "in a second February and March, young and old take just the bites that the model says" {
  set_time_limit(10m)
  var world = World.opening(1), kinds = Set<(Month, Bool, Bool)>()
  run_until(edit world, :april)
  run_until(edit world, :december)
  walk_across_the_middle(edit world, y: 42)
  run_until(edit world, :february)
  while world.date.month != :april {
    (were, marsh_before) = (world.geese(), copy world.marsh)
    world.step()
    (geese, month) = (world.geese(), world.date.month)
    ungrazed = grown_by_hand(marsh_before, world.tick, month)
    bitten = world.marsh.grassy.filter(patch => world.marsh.sward.patches[patch] < ungrazed[patch])
    eaters =
      numbers_from(0, geese.size - 1).filter(k => geese[k].grazer.eaten > were[k].grazer.eaten)
    for k in eaters {
      (goose, was) = (geese[k], were[k].grazer)
      if eaters.count(other => (geese[other].at - goose.at).length() < 4.02) > 1 { continue }
      [patch] = bitten.filter(patch => (marsh.center_of(patch) - goose.at).length() < 2.01)
        else panic("it didn't bite just one patch")
      is_thin = was.reserves < 12_000
      expect goose.grazer.eaten - was.eaten
        == bite_by_hand(ungrazed[patch] - 200, is_thin and month == :march)
      kinds.add((month, is_thin, goose.is_young))
    }
  }

  // In both months, it has seen young geese and grown ones, both thin and not.
  expect kinds.size == 8
}
