// What each stage of a flock's step does to one goose. The step's own claims follow from these.
part of flock

import ../vigilance

// What's true of a goose whether it has grazed, taken fright or flown.
spec fn keeps_common_rules(goose: Goose, before: Goose) -> Bool {
  goose.is_same_bird(before)
    and has_reserves_in_step(goose, before)
    and has_not_looked(goose, before)
}

spec fn has_reserves_in_step(goose: Goose, before: Goose) -> Bool {
  goose.grazer.reserves - before.grazer.reserves == goose.grazer.eaten - before.grazer.eaten
}

// A goose looks around as its clock moves on, and counts its neighbors then.
spec fn has_not_looked(goose: Goose, before: Goose) -> Bool {
  goose.clock == before.clock and goose.neighbors.cover == before.neighbors.cover
}

spec fn has_grazed(goose: Goose, before: Goose, month: Month) -> Bool {
  identical(goose.grazer.head, before.grazer.head)
    and keeps_common_rules(goose, before)
    and 0 <= goose.grazer.eaten - before.grazer.eaten <= before.grazer.largest_bite(month)
    and if goose.is_watching() { goose.grazer.eaten == before.grazer.eaten }
}

spec fn has_taken_off(goose: Goose, before: Goose) -> Bool {
  goose.footing is :leaving(_) and identical(goose, Goose { ..before, footing: goose.footing })
}

spec fn has_taken_fright(goose: Goose, before: Goose) -> Bool {
  fright = goose.grazer.head.last_fright
  keeps_common_rules(goose, before)
    and has_set_watch(goose, before, max(full_watch(goose), before.grazer.head.watch_left))
    and fright.strength == vigilance.worst_fright
    and fright.age == 0
}

spec fn may_have_been_flushed(goose: Goose, before: Goose) -> Bool {
  is_unmoved = keeps_common_rules(goose, before) and identical(goose.grazer, before.grazer)
  is_unmoved or (goose.footing is :leaving(_) and has_taken_fright(goose, before))
}

spec fn may_have_flown(goose: Goose, before: Goose) -> Bool {
  has_flown = before.footing != :standing
    and has_set_watch(goose, before, full_watch(goose))
    and goose.grazer.head.last_fright == before.grazer.head.last_fright
  keeps_common_rules(goose, before)
    and (identical(goose.grazer, before.grazer) or has_flown)
    and if before.footing is :leaving(_) { goose.footing != :standing }
}

spec fn has_paid_for_flying(goose: Goose, before: Goose) -> Bool {
  cost = if goose.footing == :airborne { 1 } else { 0 }
  identical(goose, Goose { ..before, grazer: goose.grazer })
    and identical(goose.grazer.head, before.grazer.head)
    and goose.grazer.eaten == before.grazer.eaten
    and goose.grazer.reserves == max(before.grazer.reserves - cost, 0)
}

spec fn full_watch(goose: Goose) -> Int {
  vigilance.watch_ticks(goose.neighbors.cover, goose.grazer.head.last_fright)
}

spec fn has_set_watch(goose: Goose, before: Goose, ticks: Int) -> Bool {
  head = goose.grazer.head
  goose.grazer.eaten == before.grazer.eaten
    and head.lift == before.grazer.head.lift
    and head.graze_left == before.grazer.head.graze_left
    and head.watch_left == ticks
}

pub proof fn same_geese_count_the_same(flock: Flock, before: Flock) {
  require flock.has_same_geese(before)
  claim flock.young() == before.young()
  claim every number: Int { flock.bearers(number) == before.bearers(number) }
  claim if flock.has_reckoned_reserves(before, false) {
    Outlook.of(flock.geese) == Outlook.of(before.geese)
  }

  if flock.has_reckoned_reserves(before, false) {
    migration.same_reserves_same_outlook(flock.geese, before.geese)
  }
}
