// When a goose raises its head, and for how long. Time is counted in ticks, so that the rules are
// about whole numbers and can be proved.
import ./calendar { ticks_per_second }

// The ground around a goose is divided into this many sides, like the slices of a pie.
pub const side_count = 8

// The neck rises or falls by one notch at each tick.
pub const full_lift = 10

pub const worst_fright = 100

// A fright takes this long to wear off.
const fright_ticks = 30 * ticks_per_second

const glance_ticks = 30
const ticks_per_open_side = 36
const ticks_per_fear = 2

// How many of a goose's sides have a neighbor on them.
pub type Cover = Int where 0 <= it <= side_count

pub type Lift = Int where 0 <= it <= full_lift
pub type Fear = Int where 0 <= it <= worst_fright
type FrightAge = Int where 0 <= it <= fright_ticks

pub data Fright { strength: Fear = 0, age: FrightAge = fright_ticks }

// What's left of the fright by now.
pub fn Fright.fear(self) -> Fear { @strength * (fright_ticks - @age) / fright_ticks }

// A goose knows nothing of the flock as a whole. It has only its neighbors and its last fright.
pub fn watch_ticks(cover: Cover, fright: Fright) -> Size {
  // No goose skips its watch, and none decides on one so long that it would go hungry.
  claim ticks_per_second / 2 <= result <= 9 * ticks_per_second

  glance_ticks + (side_count - cover) * ticks_per_open_side + fright.fear() * ticks_per_fear
}

pub proof fn the_edge_watches_longer(edge: Cover, middle: Cover, fright: Fright) {
  claim if edge < middle { watch_ticks(edge, fright) > watch_ticks(middle, fright) }
}

pub proof fn a_worse_or_fresher_fright_never_shortens_a_watch(
  cover: Cover,
  bad: Fright,
  mild: Fright,
) {
  claim if bad.strength >= mild.strength and bad.age <= mild.age {
    watch_ticks(cover, bad) >= watch_ticks(cover, mild)
  }
}

pub proof fn a_fright_counts_until_it_wears_off(cover: Cover, fright: Fright) {
  spec calm = watch_ticks(cover, Fright {})
  claim if fright.strength > 0 and fright.age == 0 { watch_ticks(cover, fright) > calm }
  claim if fright.age >= 30 * ticks_per_second { watch_ticks(cover, fright) == calm }
}

// What a goose decided as it began a watch: how long it would last, and the cover that it had then.
pub data Watch { cover: Cover = 0, ticks: Size = 0 }

// A goose watches until `watch_left` runs out, and then grazes until `graze_left` does. `lift` is
// both what the picture shows and what decides whether the goose can bite.
pub type Head {
  pub readonly lift: Lift = 0,
  pub readonly watch_left: Size = 0,
  pub readonly graze_left: Size,
  pub readonly last_fright: Fright = Fright {},
  pub readonly last_watch: Watch = Watch {},
}
  claim @watch_left <= @last_watch.ticks

pub fn Head.new(graze_ticks: Size) -> Head { Head { graze_left: graze_ticks } }

// A head counts as up from the moment that it's about to rise until it's all the way down again.
pub fn Head.is_up(self) -> Bool { @lift > 0 or @watch_left > 0 }

// In a tick, a neck rises or falls by one notch, and it can't fall during a watch. So it can't be
// dropped just for a bite.
pub spec fn Head.has_moved_from(self, before: Head) -> Bool {
  @lift == min(before.lift + 1, full_lift)
    or (before.watch_left == 0 and @lift == max(before.lift - 1, 0))
}

// In a tick, a watch or the wait for the next runs down, or else a new watch is set from the cover
// and the last fright. A fright only gives way to one that's as bad as what's left of it.
pub spec fn Head.has_watched_with(self, cover: Cover, before: Head) -> Bool {
  (fright, was) = (@last_fright, before.last_fright)
  is_set_now = @watch_left == watch_ticks(cover, fright)
  is_running_down = if before.watch_left > 0 {
    @watch_left == before.watch_left - 1
  } else {
    @watch_left == 0 and @graze_left == before.graze_left - 1
  }

  is_same_fright = fright.strength == was.strength and fright.age == min(was.age + 1, fright_ticks)

  // A fright from the start of the tick has aged by one, and its watch has run for as long. The
  // goose keeps that watch or the one under way, whichever ends later.
  is_new_fright = fright.age <= 1 and fright.strength >= was.fear()
  left_of_fright = watch_ticks(cover, Fright { ..fright, age: 0 }) - fright.age
  is_the_longer = @watch_left == max(left_of_fright, before.watch_left - 1)
  is_watch_right = (is_same_fright and (is_running_down or is_set_now))
    or (is_new_fright and (is_the_longer or is_set_now))

  // The next watch can't be put off for good by a long wait.
  is_wait_short = @graze_left <= max(before.graze_left, 6 * ticks_per_second)
  is_watch_right and is_wait_short
}

// Lets one tick pass. If a watch begins, `graze_ticks` is how long the goose will graze after it.
pub fn Head.tick(edit self, cover: Cover, graze_ticks: Size) {
  spec was = old self
  spec is_due = was.watch_left == 0 and was.graze_left == 0
  claim @watch_left
    == if is_due { watch_ticks(cover, @last_fright) } else { max(was.watch_left - 1, 0) }
  claim @lift
    == if was.watch_left > 0 { min(was.lift + 1, full_lift) } else { max(was.lift - 1, 0) }
  claim if was.watch_left == 0 and not is_due { @graze_left == was.graze_left - 1 }
  claim @last_fright.strength == was.last_fright.strength
  claim @last_fright.age == min(was.last_fright.age + 1, fright_ticks)

  @last_fright.age = min(@last_fright.age + 1, fright_ticks)
  if @watch_left > 0 {
    @watch_left -= 1
    @lift = min(@lift + 1, full_lift)
    return
  }

  @lift = max(@lift - 1, 0)
  if @graze_left > 0 {
    @graze_left -= 1
  } else {
    @look_up(cover)
    @graze_left = graze_ticks
  }
}

// Begins a new watch at once.
pub fn Head.look_up(edit self, cover: Cover) {
  spec watch = Watch { cover, ticks: watch_ticks(cover, old @last_fright) }
  claim identical(self, Head { ..old self, watch_left: watch.ticks, last_watch: watch })

  @last_watch = Watch { cover, ticks: watch_ticks(cover, @last_fright) }
  @watch_left = @last_watch.ticks
}

// A fright begins a new watch, unless that would end sooner than the one under way.
pub fn Head.startle(edit self, cover: Cover, strength: Fear) {
  claim @is_up() and @watch_left == max(watch_ticks(cover, @last_fright), old @watch_left)
  claim if watch_ticks(cover, @last_fright) < old @watch_left {
    @last_watch == old @last_watch
  } else {
    @last_watch == Watch { cover, ticks: @watch_left }
  }

  // A small scare never calms a goose that's still shaken by a large one.
  claim @last_fright.age == 0 and @last_fright.fear() == max(strength, old @last_fright.fear())

  @last_fright = Fright { strength: max(strength, @last_fright.fear()), age: 0 }
  if watch_ticks(cover, @last_fright) >= @watch_left { @look_up(cover) }
}
