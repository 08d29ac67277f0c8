// How a flock grazes its way across the marsh, and when it decides to leave.
part of flock

import shading { smoothstep }
import ../alarm
import ../calendar { ticks_per_second }
import ../goose { Company }

// A flock stays this long before it thinks of moving, and then only for a site that's this much
// better.
const shortest_stay = 28 * ticks_per_second
const worth_a_flight = 0.2

fn Flock.graze(edit self, edit marsh: Marsh, habits: Habits, month: Month, edit rng: Rng) {
  claim is_each(@geese, old @geese, (goose, before) => has_grazed(goose, before, month))
  claim marsh.sward.has_lost(@eaten() - old @eaten(), old marsh.sward)

  if @ticks % ticks_per_second == 1 { @steer(marsh, habits) }
  site = @site()
  company = Company { center: site.center, radius: site.radius, drift: @heading * @pace }
  for edit goose in @geese { goose.graze(edit marsh, company, month, edit rng) }
}

// A flock lingers in long grass, and hurries on from grass that it has cropped.
fn Flock.steer(edit self, marsh: Marsh, habits: Habits) {
  leaf_underfoot = F32(@geese.sum(goose => marsh.leaf_at(goose.at))) / F32(@geese.size)
  @heading = (@heading + @site().toward_better(marsh, habits) * 4).normalize_or_zero()
  @pace = 0.2 + smoothstep(560, 260, leaf_underfoot) * 1.7
}

fn Flock.think_of_leaving(edit self, marsh: Marsh, around: Surroundings) {
  claim is_each(@geese, old @geese, may_have_been_flushed)

  is_flushed = @geese.count(goose => goose.distance_to(around.walker) < alarm.flight_distance) >= 3
  is_restless = @ticks >= shortest_stay and @ticks % (2 * ticks_per_second) == 0
  if not (is_flushed or is_restless) { return }

  here = @site()
  there =
    sites.best(here.radius, [around.walker.at, around.rival, here.center], marsh, around.habits)
  if is_flushed {
    @flushes += 1
    for edit goose in @geese { goose.take_fright() }
    prove is_each(@geese, old @geese, has_taken_fright)
    @take_off(around.walker.at, here.center - around.walker.at, there.center)
  } else if there.appeal(marsh, around.habits)
      > here.appeal(marsh, around.habits) + worth_a_flight {
    @take_off(there.center, there.center - here.center, there.center)
  }
}
