// One goose: how it watches, eats, walks and flies.
import math { tau }
import random { Rng }
import shading { Vec2, direction, sign, smoothstep }
import ./alarm { ticks_per_look }
import ./calendar { Month, tick_seconds, ticks_per_second }
import ./flight { Station }
import ./grazing { Grazer }
import ./marsh { Marsh, patch_at }
import ./neighbors { Neighbors, Sighting }
import ./terrain
import ./vigilance { Head, worst_fright }
import ./walker { Walker }

pub const ticks_per_bite = 13
const ticks_per_choice = 40

// A goose with no more cover than this is at the edge of its flock.
const edge_cover = 6

// How far a goose can stretch for a bite.
const reach = 1.3

// Speeds are in paces a second.
const grazing_speed = 0.4
const retreating_speed = 2
const pushing_speed = 2.6
const flying_speed = 25

pub type Footing = standing | leaving(in_ticks: Size) | airborne

// A goose keeps its `number` for life, and `is_young` for its first winter.
// `clock` counts ticks from a start of its own, so that the geese don't all act together.
// `patience` runs down while the goose is at the edge, and then it pushes inward for `push_left`.
// `facing` is 1.0 for right and -1.0 for left, and `stride` is how far the goose has walked.
pub data Goose {
  number: Int,
  grazer: Grazer,
  at: Vec2,
  clock: Size,
  patience: Int,
  facing: F32,
  is_young: Bool = false,
  footing: Footing = :standing,
  altitude: F32 = 0,
  velocity: Vec2 = Vec2.zero(),
  toward_food: Vec2 = Vec2.zero(),
  retreat: Vec2 = Vec2.zero(),
  neighbors: Neighbors = Neighbors {},
  push_left: Size = 0,
  stride: F32 = 0,
}

// Where a goose's flock is, how far it ought to spread, and how it's moving as a whole.
pub data Company { center: Vec2, radius: F32, drift: Vec2 }

pub fn Goose.new(number: Int, at: Vec2, edit rng: Rng) -> Goose {
  Goose {
    number,
    grazer: Grazer.new(Head.new(rng.below(4 * ticks_per_second))),
    at,
    clock: rng.below(1000),
    patience: new_patience(edit rng),
    facing: if rng.chance(0.5) { 1 } else { -1 },
  }
}

fn new_patience(edit rng: Rng) -> Int { rng.between(4 * ticks_per_second, 20 * ticks_per_second) }

pub spec fn Goose.is_newly_hatched(self, number: Int) -> Bool {
  @number == number
    and @is_young
    and @footing == :standing
    and @grazer.eaten == 0
    and @grazer.reserves == 0
}

// Whether a goose is just as it `left`, except that it's grown up and has no reserves.
pub spec fn Goose.is_back_as(self, left: Goose) -> Bool {
  identical(self, Goose { ..left, is_young: false, grazer: @grazer })
    and identical(@grazer.head, left.grazer.head)
    and @grazer.eaten == left.grazer.eaten
    and @grazer.reserves == 0
}

pub fn Goose.for_next_winter(self) -> Goose {
  claim result.is_back_as(self)

  var goose = Goose { ..self, is_young: false }
  goose.grazer.begin_winter()
  goose
}

pub fn Goose.is_watching(self) -> Bool { @grazer.head.is_up() }
pub fn Goose.is_at_edge(self) -> Bool { @neighbors.cover <= edge_cover }

pub fn Goose.is_afloat(self) -> Bool { @altitude == 0 and terrain.dryness(@at) < 0 }

// A goose can only push between its watches.
pub fn Goose.is_pushing(self) -> Bool { @push_left > 0 and not @is_watching() }

// Whether a goose that was `before` a tick ago has had one bite at most, on the ground and with its
// head down. A flock may be put to flight at the end of a tick, which begins a watch after the
// bite.
pub spec fn Goose.only_ate_head_down(self, before: Goose, month: Month) -> Bool {
  (head, gain) = (@grazer.head, @grazer.eaten - before.grazer.eaten)
  is_just_flushed = @footing is :leaving(_) and head.last_fright.age == 0
  is_head_down = head.lift == 0 and (head.watch_left == 0 or is_just_flushed)
  head.has_moved_from(before.grazer.head)
    and 0 <= gain <= before.grazer.largest_bite(month)
    and if gain > 0 { is_head_down and before.footing == :standing }
}

// Whether a goose has kept watch by its own neighbors. It counts them ten times a second, from
// where it is itself.
pub spec fn Goose.has_kept_own_watch(self, before: Goose, sightings: [Sighting]) -> Bool {
  is_looking = @clock % (ticks_per_second / 10) == 0
  cover = if is_looking { neighbors.cover_at(before.at, sightings) } else { before.neighbors.cover }
  @clock == before.clock + 1
    and @neighbors.cover == cover
    and @grazer.head.has_watched_with(@neighbors.cover, before.grazer.head)
}

// Whether a goose that has stayed on the ground will watch at least as long as it meant to a tick
// ago.
pub spec fn Goose.has_cut_no_watch_short(self, before: Goose) -> Bool {
  has_flown = before.footing != :standing or @footing != :standing
  has_flown or @grazer.head.watch_left >= before.grazer.head.watch_left - 1
}

pub spec fn Goose.is_same_bird(self, before: Goose) -> Bool {
  @number == before.number and @is_young == before.is_young
}

// Whether a goose's reserves have risen by what it ate in a tick, and fallen by a blade if that
// ended with it in the air. Outside the winter they don't change.
pub spec fn Goose.has_reckoned_reserves(self, before: Goose, is_winter: Bool) -> Bool {
  (gain, had) = (@grazer.eaten - before.grazer.eaten, before.grazer.reserves)
  cost = if @footing == :airborne { 1 } else { 0 }
  @grazer.reserves == if is_winter { max(had + gain - cost, 0) } else { had }
}

pub fn Goose.keep_watch(edit self, sightings: [Sighting], walker: Walker, edit rng: Rng) {
  claim @is_same_bird(old self) and @grazer.reserves == old @grazer.reserves
  claim @grazer.eaten == old @grazer.eaten and @grazer.head.has_moved_from(old @grazer.head)
  claim @has_kept_own_watch(old self, sightings)
  claim @footing == old @footing and @has_cut_no_watch_short(old self)

  @clock += 1
  if @clock % ticks_per_look == 0 { @look_around(sightings, walker) }
  @grazer.tick(@neighbors.cover, rng.between(2 * ticks_per_second, 6 * ticks_per_second))
}

fn Goose.look_around(edit self, sightings: [Sighting], walker: Walker) {
  @neighbors = Neighbors.around(@at, sightings)
  distance = @distance_to(walker)
  strength = max(@neighbors.call, alarm.from_walker(distance, @is_watching()))
  if alarm.is_startling(strength, @grazer.head.last_fright) {
    @grazer.startle(@neighbors.cover, strength)
  }

  @retreat = (@at - walker.at).normalize_or_zero() * smoothstep(22, 10, distance) * retreating_speed
}

pub fn Goose.take_fright(edit self) { @grazer.startle(@neighbors.cover, worst_fright) }

pub fn Goose.distance_to(self, walker: Walker) -> F32 {
  alarm.seeming_distance((walker.at - @at).length(), walker.is_walking)
}

// A goose overhead is nobody's neighbor.
pub fn Goose.sighting(self) -> Sighting? {
  claim if result is some(seen) { identical(seen.at, @at) }
  claim (result is none) == (@footing == :airborne)

  if @footing == :airborne { return none }
  Sighting { at: @at, call: alarm.call_after(@grazer.head.last_fright) }
}

pub fn Goose.graze(edit self, edit marsh: Marsh, company: Company, month: Month, edit rng: Rng) {
  claim 0 <= @grazer.eaten - old @grazer.eaten <= (old @grazer).largest_bite(month)
  claim marsh.sward.has_lost(@grazer.eaten - old @grazer.eaten, old marsh.sward)
  claim identical(@grazer.head, old @grazer.head) and @is_same_bird(old self)
  claim @grazer.reserves - old @grazer.reserves == @grazer.eaten - old @grazer.eaten
  claim if @is_watching() {
    @grazer.eaten == old @grazer.eaten and identical(marsh, old marsh)
  }

  if @clock % ticks_per_choice == 0 { @toward_food = @way_to_food(marsh, 2, edit rng) / 2 }
  @mind_the_edge(company, edit rng)
  @walk(@wanted_velocity(company) + @retreat)
  if @clock % ticks_per_bite == 0 and not @is_pushing() and not @is_afloat() {
    mouthful = @at + @way_to_food(marsh, F32(rng.float()).sqrt() * reach, edit rng)
    @grazer.bite(edit marsh.sward, patch_at(mouthful), month)
  }
}

// The way to the best of a few mouthfuls that are `distance` away.
fn Goose.way_to_food(self, marsh: Marsh, distance: F32, edit rng: Rng) -> Vec2 {
  first = F32(rng.float())
  ways = List.filled_by(4, k => direction((first + F32(k) / 4) * tau) * distance)
  ways.max_by(way => marsh.food_at(@at + way)) else Vec2.zero()
}

fn Goose.mind_the_edge(edit self, company: Company, edit rng: Rng) {
  if @is_pushing() {
    is_inside = not @is_at_edge() and (@at - company.center).length() < company.radius * 0.55
    @push_left = if is_inside { 0 } else { @push_left - 1 }
  } else if @is_at_edge() {
    @patience -= 1
  }

  if @patience <= 0 {
    (@patience, @push_left) = (new_patience(edit rng), 5 * ticks_per_second)
  }
}

fn Goose.wanted_velocity(self, company: Company) -> Vec2 {
  to_center = company.center - @at
  inward = to_center.normalize_or_zero()
  if @is_pushing() { return inward * pushing_speed + @neighbors.crowding * 1.5 }
  if not terrain.is_grassy(@at) {
    return terrain.uphill(@at) * 1.2 + inward * 1.4 + @neighbors.crowding * 5
  }

  if @is_watching() { return @neighbors.crowding * 2 }

  straying = min(max(to_center.length() - company.radius * 0.85, 0) * 0.15, 2)
  @toward_food * grazing_speed + company.drift + inward * straying + @neighbors.crowding * 3
}

fn Goose.walk(edit self, wanted: Vec2) {
  back_inside = (terrain.keep_inside(@at, 3) - @at) * 2
  @velocity = @velocity.mix(wanted + back_inside, 0.09)
  @move()
}

pub fn Goose.fly_to(edit self, station: Station) {
  match @footing {
    :standing => return
    :leaving(in_ticks) => @footing = if in_ticks == 0 { :airborne } else { :leaving(in_ticks - 1) }
    :airborne => @keep_station(station)
  }

  // Its head stays up all the way, so it has a look around before it eats again.
  @grazer.look_up(@neighbors.cover)
  @push_left = 0
}

fn Goose.keep_station(edit self, station: Station) {
  way = station.at - @at
  @velocity = @velocity.mix(way.normalize_or_zero() * min(way.length() * 2.6, flying_speed), 0.08)
  @altitude += (max(station.altitude, min(way.length() * 0.4, 2.5)) - @altitude) * 0.045
  @move()
  if station.altitude == 0 and @altitude < 0.3 { (@footing, @altitude) = (:standing, 0) }
}

// Moves by one tick's worth of its velocity. It takes more than a nudge to turn a goose around.
fn Goose.move(edit self) {
  @at += @velocity * tick_seconds
  @stride += @velocity.length() * tick_seconds
  if @velocity.x.abs() > 0.45 { @facing = sign(@velocity.x) }
}
