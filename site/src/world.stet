// Everything that lives and changes. It knows nothing of the page or the GPU.
import random { Rng }
import shading { vec2 }
import ./calendar { Date, tick_seconds, ticks_per_second }
import ./census { Census }
import ./flock { Flock, Surroundings }
import ./goose { Goose }
import ./grazing
import ./habits { Habits }
import ./lawns { Lawns }
import ./marsh { Marsh }
import ./migration { Outlook }
import ./neighbors { Sighting }
import ./walker { Walker }
import ./walks { Walks }

// `lawns_left` is how the lawns stood at the end of the latest March. No goose has ever had
// `next_number`, or a higher one.
pub type World {
  pub readonly marsh: Marsh,
  pub readonly flocks: [Flock; 2],
  pub walker: Walker = Walker.new(),
  pub readonly habits: Habits = Habits.new(),
  pub readonly date: Date = Date {},
  pub readonly census: Census = Census.new(),
  pub readonly walks: Walks = Walks.new(),
  pub readonly lawns_left: Lawns? = none,
  next_number: Int,
  rng: Rng,
  tick: Size = 0,
}
  // All the grass that has ever been grazed is in some goose, even if that one never came back.
  claim eaten_by(@flocks) == @marsh.sward.grazed
  // No flock dies out, or outgrows the marsh.
  claim every flock in @flocks { 30 <= flock.geese.size <= 120 }
  // No two geese share a number, and the numbers that the young will take are free.
  claim every number: Int {
    @flocks[0].bearers(number) + @flocks[1].bearers(number)
      <= if number < @next_number { 1 } else { 0 }
  }

spec fn eaten_by(flocks: [Flock]) -> Int { flocks.sum(flock => flock.eaten()) }

pub fn World.new(seed: Int) -> World {
  var rng = random.new(seed)
  flocks = [Flock.new(1, 90, vec2(52, 42), edit rng), Flock.new(91, 50, vec2(94, 56), edit rng)]
  World { marsh: Marsh.new(), flocks, next_number: 141, rng }
}

// The world as the viewer finds it. The geese have had a head start, so that there are lawns to
// see.
pub fn World.opening(seed: Int) -> World {
  claim result.walks.is_blank()

  var world = World.new(seed)
  for _ in 0..27 * ticks_per_second { world.step() }
  World { ..world, walker: Walker.new(), walks: Walks.new(), date: Date {}, tick: 0 }
}

pub fn World.seconds(self) -> F32 { F32(@tick) * tick_seconds }

pub fn World.geese(self) -> List<Goose> { @flocks.flat_map(flock => flock.geese) }

pub fn World.flock_of(self, number: Int) -> read Flock {
  @flocks[if @flocks[0].geese.any(goose => goose.number == number) { 0 } else { 1 }]
}

pub fn World.larger_flock(self) -> read Flock {
  @flocks[if @flocks[0].geese.size >= @flocks[1].geese.size { 0 } else { 1 }]
}

// Each flock is settled separately.
pub fn World.outlook(self) -> Outlook {
  Outlook.of(@flocks[0].geese).plus(Outlook.of(@flocks[1].geese))
}

pub fn World.is_as_promised(self, outlook: Outlook) -> Bool {
  @flocks[0].geese.size + @flocks[1].geese.size == outlook.returning
    and @flocks[0].young() + @flocks[1].young() == outlook.young
}

// A goose's neighbors may be of either flock, but not overhead.
spec fn geese_on_the_ground(flocks: [Flock]) -> [Sighting] {
  flocks.flat_map(flock => flock.geese.filter_map(goose => goose.sighting()))
}

// The flocks as the next tick will find them, which is as they are unless it begins a winter.
spec fn World.flocks_for_next_tick(self) -> [Flock; 2] {
  var flocks = @flocks, next_number = @next_number, rng = @rng
  if @date.is_last_tick_of_summer() { bring_back(edit flocks, edit next_number, edit rng) }
  flocks
}

pub fn World.step(edit self) {
  spec before = (old self).flocks_for_next_tick()
  claim every index, flock in @flocks {
    flock.has_kept_own_watches(before[index], geese_on_the_ground(before))
  }

  claim every index, flock in @flocks { flock.has_cut_no_watch_short(before[index]) }
  claim every index, flock in @flocks { flock.only_ate_heads_down(before[index], @date.month) }
  claim every index, flock in @flocks { flock.has_same_geese(before[index]) }
  claim every index, flock in @flocks {
    flock.has_reckoned_reserves(before[index], @date.month is not :april | :summer)
  }

  // Every bite is taken in the month that the world is in, so what's claimed of it holds here.
  claim every grazing.Grazer.bite(month: month) returned _ { month == @date.month }

  // The outlook at the end of March stands until October, and then it comes true.
  claim if @date.month is :april | :summer { @outlook() == old @outlook() }
  claim if old @date.month == :summer and @date.month == :october {
    @is_as_promised(old @outlook()) and @next_number == old @next_number + old @outlook().young
  } else {
    identical(before, old @flocks) and @next_number == old @next_number
  }

  claim @walks.follows(old @walks, @walker.at, @date)
  claim if @date.month is :april | :summer { @habits.is_nowhere_more_feared_than(old @habits) }

  // The patches are shorter than they'd have been with no geese, by just what the geese gained.
  claim @marsh.sward.has_lost(
    eaten_by(@flocks) - eaten_by(old @flocks),
    (old @marsh).left_to_grow(@tick, @date.month == :summer),
  )

  // The lawns are measured as they stood on the last tick of March, and kept for a year.
  claim if old @date.month == :march and @date.month == :april {
    @lawns_left == Lawns.of(old @marsh, old @walks)
  } else {
    @lawns_left == old @lawns_left
  }

  if @date.is_last_tick_of_winter() { @lawns_left = Lawns.of(@marsh, @walks) }
  if @date.is_last_tick_of_summer() { bring_back(edit @flocks, edit @next_number, edit @rng) }
  @tick += 1
  @date.step()
  @marsh.grow(@tick, is_summer: @date.month == :summer)
  @walker.step()
  @habits.step(@walker, @tick, @date.month)
  if @date.month == :summer { @habits.heal(@tick) }
  spec arrived = @flocks
  move_flocks(edit @flocks, edit @marsh, @walker, @habits, @date, edit @rng)
  proof flock.same_geese_count_the_same(@flocks[0], arrived[0])
  proof flock.same_geese_count_the_same(@flocks[1], arrived[1])
  if @tick % census.ticks_per_count == 0 { @census.count(@flocks) }
  @walks.count(@walker.at, @date)
}

// The flock that started with 90 is the first to number its young.
fn bring_back(edit flocks: [Flock; 2], edit next_number: Int, edit rng: Rng) {
  proved require every flock in flocks { 30 <= flock.geese.size <= 120 }
  spec young = (Outlook.of(old flocks[0].geese).young, Outlook.of(old flocks[1].geese).young)
  claim migration.has_come_back(flocks[0].geese, old flocks[0].geese, old next_number)
  claim migration.has_come_back(flocks[1].geese, old flocks[1].geese, old next_number + young.0)
  claim next_number == old next_number + young.0 + young.1
  claim eaten_by(flocks) == eaten_by(old flocks)

  flocks[0].come_back(edit next_number, edit rng)
  flocks[1].come_back(edit next_number, edit rng)
}

fn move_flocks(
  edit flocks: [Flock; 2],
  edit marsh: Marsh,
  walker: Walker,
  habits: Habits,
  date: Date,
  edit rng: Rng,
) {
  claim every index, flock in flocks {
    flock.has_kept_own_watches(old flocks[index], geese_on_the_ground(old flocks))
  }

  claim every index, flock in flocks { flock.has_cut_no_watch_short(old flocks[index]) }
  claim every index, flock in flocks { flock.only_ate_heads_down(old flocks[index], date.month) }
  claim every index, flock in flocks { flock.has_same_geese(old flocks[index]) }
  claim every index, flock in flocks {
    flock.has_reckoned_reserves(old flocks[index], date.month.has_geese)
  }

  claim marsh.sward.has_lost(eaten_by(flocks) - eaten_by(old flocks), old marsh.sward)

  // Every goose sees the others as they were before any of them moved.
  sightings = flocks.flat_map(flock => flock.geese.filter_map(goose => goose.sighting()))
  (urge, month) = (date.urge(), date.month)
  for index in 0..2 {
    rival = flocks[1 - index].destination()
    around = Surroundings { walker, habits, sightings, rival, urge, month }
    flocks[index].step(edit marsh, around, edit rng)
  }
}

// Counting the walks changes nothing else. Two worlds that differ only in their counts still differ
// only in those after a step.
pub fn walks_are_only_observed(
  take world: World,
  walks: Walks,
  lawns_left: Lawns?,
) -> ProofOnly<Bool> {
  claim result

  var other = World { ..world, walks, lawns_left }
  world.step()
  other.step()
  proof_only(identical(world, World { ..other, walks: world.walks, lawns_left: world.lawns_left }))
}
