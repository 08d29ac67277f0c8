import ./goose { Footing, ticks_per_bite }
import ./helpers {
  goose_about_to_bite, goose_with, grazer_with, lawn, marsh_with_a_lawn, pool, tall_grass,
}
import ./portrait { Portrait }

pub fn flock_of(geese: [Goose]) -> Flock { Flock { geese, roost_x: 40 } }

fn step_near(
  walker: Walker,
  urge: Urge,
  edit flock: Flock,
  edit marsh: Marsh,
  edit rng: Rng,
  month: Month = :october,
) {
  (habits, rival) = (Habits.new(), vec2(100, 60))
  around = Surroundings { walker, habits, sightings: [], rival, urge, month }
  flock.step(edit marsh, around, edit rng)
}

// Steps a flock of ten, of which `close` are that many paces from the walker and the rest are far
// off.
fn flock_after_meeting(close: Int, paces: F32, is_walking: Bool) -> Flock {
  var walker = Walker.new(), marsh = Marsh.new(), rng = random.new(1)
  if is_walking { walker.step() }
  var flock = Flock.new(1, 10, vec2(52, 30), edit rng)
  for index in 0..close { flock.geese[index].at = walker.at - vec2(0, paces) }
  step_near(walker, :feed, edit flock, edit marsh, edit rng)
  flock
}

fn is_put_to_flight(close: Int, paces: F32, is_walking: Bool) -> Bool {
  flock_after_meeting(close, paces, is_walking).activity is :flying(_)
}

// It takes three geese that can't bear the walker, who can stand closer than they can walk.
test is_put_to_flight {
  3, 7.9, true  => true
  2, 7.9, true  => false
  3, 8.1, true  => false
  3, 5.1, false => false
  3, 4.9, false => true
}

test "being put to flight is the worst of frights, even for geese that never saw the walker" {
  flock = flock_after_meeting(3, 7, true)
  expect flock.flushes == 1
  expect flock.geese.all(
    goose => goose.is_watching() and goose.grazer.head.last_fright.fear() == 100
  )
}

// The first goose has a bite due at the next tick. If they're flying, the other is still aloft.
fn pair_at(at: Vec2, activity: Activity) -> Flock {
  var rng = random.new(1)
  var flock = Flock.new(1, 2, at, edit rng)
  flock.geese[0] = Goose { ..goose_about_to_bite(at), clock: ticks_per_bite - 1 }
  flock.activity = activity
  if activity is :flying(_) {
    (flock.geese[1].footing, flock.geese[1].altitude) = (:airborne, 2)
  }

  flock
}

fn landing_at(at: Vec2) -> Activity { :flying(Flight.new(at, vec2(1, 0), at)) }

fn step_in_peace(edit flock: Flock, edit marsh: Marsh, month: Month = :october) {
  var rng = random.new(1)
  step_near(Walker.new(), :feed, edit flock, edit marsh, edit rng, month: month)
}

fn first_caption(flock: Flock, marsh: Marsh, month: Month = :october) -> Text {
  Portrait.of(flock.geese[0], flock.activity, marsh, month).doing
}

test "the telescope says that a goose is eating just when it gets the bite that's due" {
  at = each(lawn, tall_grass, pool)
  var marsh = marsh_with_a_lawn(), flock = pair_at(at, each(:grazing, landing_at(at), :resting))
  if flock.activity is :flying(_) {
    flock.geese[0].footing = each(:standing, :leaving(5), :airborne)
  }

  if each(false, true) { flock.geese[0].grazer.look_up(0) }
  flock.geese[0].push_left = each(0, 100)

  month: Month = each(:october, :march)
  caption = first_caption(flock, marsh, month: month)
  is_said_to_eat = caption is "cropping the lawn" | "tugging at tall grass" | "feeding hungrily"
  step_in_peace(edit flock, edit marsh, month: month)
  expect is_said_to_eat == (flock.geese[0].grazer.eaten > 0)
}

test "a goose that's down first waits for the others, and crops the lawn once they've all landed" {
  var marsh = marsh_with_a_lawn(), flock = pair_at(lawn, landing_at(lawn))
  while flock.geese[1].footing == :airborne {
    expect first_caption(flock, marsh) == "waiting for the others"
    step_in_peace(edit flock, edit marsh)
  }

  expect first_caption(flock, marsh) == "cropping the lawn"
}

test "a roosting flock takes fright at a walker in its midst, but doesn't take off" {
  var walker = Walker.new(), marsh = Marsh.new(), rng = random.new(1)
  walker.step()
  var flock = Flock { ..Flock.new(1, 10, walker.at, edit rng), activity: :resting, urge: :roost }
  for _ in 0..ticks_per_second { step_near(walker, :roost, edit flock, edit marsh, edit rng) }
  expect flock.geese.all(goose => goose.grazer.head.last_fright.strength == 100)
  expect flock.activity == :resting and flock.flushes == 0
}

// The first goose lowers its head, and takes a bite of tender grass.
fn take_a_bite(edit flock: Flock, month: Month = :october) {
  var sward = grazing.Sward.new(1)
  sward.grow(0, 400)
  edit grazer = flock.geese[0].grazer
  while grazer.head.is_up() { grazer.tick(8, 1000) }
  grazer.bite(edit sward, 0, month)
}

fn fly_for(seconds: Int, edit flock: Flock, month: Month = :october) {
  var marsh = Marsh.new()
  flock.take_off(lawn, vec2(1, 0), vec2(1000, 40))
  flock.geese[0].footing = :airborne
  for _ in 0..seconds * ticks_per_second { step_in_peace(edit flock, edit marsh, month: month) }
}

test "a bite adds to a goose's reserves, and ten seconds in the air take 600" {
  var flock = pair_at(lawn, :grazing)
  flock.geese[0].grazer = grazer_with(5000)
  take_a_bite(edit flock)
  fly_for(10, edit flock)
  expect flock.geese[0].grazer.reserves == 4432
}

test "a goose that flies its reserves away owes nothing" {
  var flock = pair_at(lawn, :grazing)
  flock.geese[0].grazer = grazer_with(250)
  fly_for(10, edit flock)
  take_a_bite(edit flock)
  expect flock.geese[0].grazer.reserves == 32
}

test "a goose stops being hungry at 12,000, and is hungry again once flying takes it under" {
  var flock = pair_at(lawn, :grazing)
  flock.geese[0].grazer = grazer_with(11_999)
  take_a_bite(edit flock, month: :march)
  expect flock.geese[0].grazer.reserves == 12_043
  take_a_bite(edit flock, month: :march)
  expect flock.geese[0].grazer.reserves == 12_075

  fly_for(2, edit flock, month: :march)
  expect flock.geese[0].grazer.reserves == 11_955
  take_a_bite(edit flock, month: :march)
  expect flock.geese[0].grazer.reserves == 11_955 + 44
}

test "watching, walking, floating and waiting to rise cost nothing" {
  (at, activity, footing) = each<(Vec2, Activity, Footing)>(
    (lawn, :grazing, :standing),
    (pool, :resting, :standing),
    (lawn, landing_at(lawn), :leaving(50)),
  )
  var marsh = marsh_with_a_lawn(), flock = pair_at(at, activity)
  (flock.geese[0].grazer, flock.geese[0].footing) = (grazer_with(5000), footing)
  if each(false, true) { flock.geese[0].grazer.look_up(0) }
  flock.geese[0].push_left = 100
  for _ in 0..30 { step_in_peace(edit flock, edit marsh) }
  expect flock.geese[0].grazer.reserves == 5000
}

test "whatever the size of a flock, a goose doesn't land in the same place twice running" {
  var rng = random.new(1), marsh = Marsh.new()
  var flock = Flock.new(1, each(30, 31, 62, 90, 120), lawn, edit rng), places = List<Vec2>()
  for _ in 0..2 {
    flock.take_off(lawn, vec2(1, 0), lawn)
    while flock.activity != :grazing { step_in_peace(edit flock, edit marsh) }
    places.push(flock.geese[0].at)
  }

  expect (places[0] - places[1]).length() > 2
}

// How the geese stand after a minute of grazing and being chased, apart from reserves and youth.
fn after_a_harried_minute(reserves: Int, is_young: Bool) -> List<Goose> {
  var walker = Walker.new(), marsh = Marsh.new(), rng = random.new(1)
  var flock = Flock.new(1, 30, lawn, edit rng)
  for edit goose in flock.geese {
    goose = Goose { ..goose, is_young, grazer: grazer_with(20_000) }
    while goose.grazer.reserves > reserves { goose.grazer.burn_a_blade() }
  }

  for _ in 0..60 * ticks_per_second {
    walker.go_to(flock.site().center)
    walker.step()
    step_near(walker, :feed, edit flock, edit marsh, edit rng)
  }

  expect flock.flushes > 0 and flock.geese.any(goose => goose.grazer.eaten > 20_000)
  flock.geese.map(goose => goose.for_next_winter())
}

test "in October, neither its reserves nor its youth change anything that a goose does" {
  expect after_a_harried_minute(each(0, 12_000, 20_000), each(false, true))
    == after_a_harried_minute(20_000, false)
}

// Each goose is alone in its flock, and at every tick they both find the grass as the hungry one
// left it. The walker follows them about, and in the end they fly to the roost.
test "in March, a hungry goose does just what a fat one does, but for the size of its bites" {
  var walker = Walker.new(), marsh = Marsh.new(), rng = random.new(1)
  var hungry = flock_of([goose_with(1, 0)])
  var fat = flock_of([goose_with(1, 20_000)])
  var bites = 0, was_frightened = false
  for tick in 0..60 * ticks_per_second {
    if tick >= 25 * ticks_per_second { walker.go_to(hungry.site().center) }
    walker.step()
    urge: Urge = if tick < 45 * ticks_per_second { :feed } else { :roost }
    had_eaten = (hungry.geese[0].grazer.eaten, fat.geese[0].grazer.eaten)
    var same_marsh = copy marsh, same_rng = copy rng
    step_near(walker, urge, edit hungry, edit marsh, edit rng, month: :march)
    step_near(walker, urge, edit fat, edit same_marsh, edit same_rng, month: :march)

    (goose, other) = (hungry.geese[0], fat.geese[0])
    expect goose == Goose { ..other, grazer: goose.grazer }
    expect goose.grazer.head == other.grazer.head and hungry.activity == fat.activity
    ordinary = other.grazer.eaten - had_eaten.1
    expect goose.grazer.eaten - had_eaten.0 == if ordinary > 0 { ordinary + 12 } else { 0 }
    if ordinary > 0 { bites += 1 }
    if goose.grazer.head.last_fright.strength > 0 { was_frightened = true }
  }

  expect bites > 30 and was_frightened and hungry.activity == :resting
}
