// What each stage of a flock's step does to one goose. The step's own claims follow from these.
part of flock

spec fn is_each(after: [Goose], before: [Goose], stage: fn(Goose, Goose) -> Bool) -> Bool {
  after.size == before.size and every number, goose in after { stage(goose, before[number]) }
}

spec fn has_grazed(goose: Goose, before: Goose) -> Bool {
  identical(goose.grazer.head, before.grazer.head)
    and if goose.is_watching() { goose.grazer.eaten == before.grazer.eaten }
}

spec fn has_taken_off(goose: Goose, before: Goose) -> Bool {
  goose.footing is :leaving(_) and identical(goose, Goose { ..before, footing: goose.footing })
}

spec fn may_have_been_flushed(goose: Goose, before: Goose) -> Bool {
  is_flushed = goose.footing is :leaving(_) and goose.grazer.head.last_fright.age == 0
  identical(goose.grazer, before.grazer) or (is_flushed and has_not_eaten_or_stirred(goose, before))
}

spec fn has_not_eaten_or_stirred(goose: Goose, before: Goose) -> Bool {
  goose.grazer.eaten == before.grazer.eaten and goose.grazer.head.lift == before.grazer.head.lift
}
