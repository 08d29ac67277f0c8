// A flock, which grazes its way across the marsh, and flies when it's frightened or can do better.
// It spends each night on the estuary, and the summer out of sight in the north.
import random { Rng }
import shading { Vec2, vec2 }
import ./calendar { Month, Urge }
import ./flight { Flight }
import ./goose { Goose }
import ./grazing
import ./habits { Habits }
import ./marsh { Marsh }
import ./migration { Outlook }
import ./neighbors { Sighting }
import ./sites { Site, place_in_flock, radius_of }
import ./walker { Walker }

part flock/on_the_ground, flock/in_the_air, proofs/flock

pub type Activity = grazing | flying(Flight) | resting

// `heading` and `pace` say how the whole flock is walking, and `ticks` how long it has been at its
// activity. `flushes` counts the times that the walker has put it to flight this winter, and `urge`
// is the last one that it acted on. `eaten_by_the_gone` is what those that never came back had
// eaten.
pub type Flock {
  pub readonly geese: List<Goose>,
  pub readonly activity: Activity = :grazing,
  pub readonly flushes: Int = 0,
  eaten_by_the_gone: Int = 0,
  roost_x: F32,
  urge: Urge = :feed,
  heading: Vec2 = vec2(1, 0),
  pace: F32 = 0,
  flights: Size = 0,
  ticks: Size = 0,
}
  // A flock doesn't graze or rest until its last goose has landed.
  claim @activity is :flying(_) or every goose in @geese { goose.footing == :standing }
  claim @activity != :grazing or @urge == :feed

// What a flock can see and remember. `rival` is where the other flock is, or is going.
pub data Surroundings {
  walker: read Walker,
  habits: read Habits,
  sightings: [Sighting],
  rival: Vec2,
  urge: Urge,
  month: Month,
}

pub fn Flock.new(first_number: Int, count: Size, center: Vec2, edit rng: Rng) -> Flock {
  claim result.eaten() == 0 and result.geese.size == count
  claim every place, goose in result.geese { goose.number == first_number + place }

  Flock {
    roost_x: center.x - 20,
    geese: List.filled_by(
      count,
      k => Goose.new(first_number + k, center + place_in_flock(k, count), edit rng),
    ),
  }
}

pub fn Flock.site(self) -> Site {
  var sum = Vec2.zero()
  for goose in @geese { sum += goose.at }
  Site { center: sum / F32(@geese.size), radius: radius_of(@geese.size) }
}

pub fn Flock.destination(self) -> Vec2 {
  if @activity is :flying(flight) { flight.goal } else { @site().center }
}

pub spec fn Flock.eaten(self) -> Int {
  @geese.sum(goose => goose.grazer.eaten) + @eaten_by_the_gone
}

pub fn Flock.young(self) -> Int { @geese.count(goose => goose.is_young) }

// How many of the geese have this number.
pub spec fn Flock.bearers(self, number: Int) -> Int {
  @geese.count(goose => goose.number == number)
}

// Whether each goose keeps a rule, beside the one that had its place in the list `before`.
spec fn is_each(after: [Goose], before: [Goose], rule: fn(Goose, Goose) -> Bool) -> Bool {
  after.size == before.size and every place, goose in after { rule(goose, before[place]) }
}

pub spec fn Flock.only_ate_heads_down(self, before: Flock, month: Month) -> Bool {
  is_each(@geese, before.geese, (goose, was) => goose.only_ate_head_down(was, month))
}

pub spec fn Flock.has_kept_own_watches(self, before: Flock, sightings: [Sighting]) -> Bool {
  is_each(@geese, before.geese, (goose, was) => goose.has_kept_own_watch(was, sightings))
}

pub spec fn Flock.has_cut_no_watch_short(self, before: Flock) -> Bool {
  is_each(@geese, before.geese, (goose, was) => goose.has_cut_no_watch_short(was))
}

pub spec fn Flock.has_same_geese(self, before: Flock) -> Bool {
  @eaten_by_the_gone == before.eaten_by_the_gone
    and is_each(@geese, before.geese, (goose, was) => goose.is_same_bird(was))
}

pub spec fn Flock.has_reckoned_reserves(self, before: Flock, is_winter: Bool) -> Bool {
  is_each(@geese, before.geese, (goose, was) => goose.has_reckoned_reserves(was, is_winter))
}

pub fn Flock.step(edit self, edit marsh: Marsh, around: Surroundings, edit rng: Rng) {
  proved require around.month.has_geese or around.urge != :feed
  claim @has_same_geese(old self) and @has_reckoned_reserves(old self, around.month.has_geese)
  claim @only_ate_heads_down(old self, around.month)
  claim @has_kept_own_watches(old self, around.sightings)
  claim @has_cut_no_watch_short(old self)
  claim marsh.sward.has_lost(@eaten() - old @eaten(), old marsh.sward)

  @ticks += 1
  for edit goose in @geese { goose.keep_watch(around.sightings, around.walker, edit rng) }
  if around.urge != @urge and @activity is not :flying(_) { @follow_urge(marsh, around) }
  match @activity {
    :grazing => {
      @graze(edit marsh, around.habits, around.month, edit rng)
      @think_of_leaving(marsh, around)
    }
    :flying(flight) => @fly(flight)
    :resting => {}
  }

  if around.month.has_geese { @pay_for_flying() }
}

fn Flock.begin(edit self, activity: Activity) {
  proved require activity is :flying(_) or every goose in @geese { goose.footing == :standing }
  proved require activity != :grazing or @urge == :feed

  (@activity, @ticks) = (activity, 0)
}

// Takes in the geese that migration.stet brings back, and keeps count of what the others had eaten.
pub fn Flock.come_back(edit self, edit next_number: Int, edit rng: Rng) {
  proved require 30 <= @geese.size <= 120
  claim migration.has_come_back(@geese, old @geese, old next_number)
  claim @eaten() == old @eaten()
  claim @young() == Outlook.of(old @geese).young
  claim every number: Int {
    @bearers(number)
      <= old @bearers(number) + if old next_number <= number < next_number { 1 } else { 0 }
  }

  claim next_number == old next_number + Outlook.of(old @geese).young

  (geese, gone) = migration.come_back(@geese, @site().center, edit next_number, edit rng)
  @eaten_by_the_gone += gone.sum(goose => goose.grazer.eaten)
  @geese = geese
}
