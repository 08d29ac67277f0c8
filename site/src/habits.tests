import shading { vec2 }
import ./helpers { lay_route }

fn pass(edit habits: Habits, edit walker: Walker, seconds: Int, month: Month = :october) {
  for tick in 0..seconds * ticks_per_second {
    walker.step()
    habits.step(walker, tick, month)
  }
}

test "unease builds up along a route with each stroll, and fades once it's given up" {
  var habits = Habits.new(), walker = Walker.new()
  lay_route(edit walker, [vec2(40, 20), vec2(40, 80)])
  pass(edit habits, edit walker, 12)
  expect 0.1 < habits.unease_at(vec2(45, 50)) < 0.35

  pass(edit habits, edit walker, 100)
  expect habits.unease_at(vec2(45, 50)) > 0.7 and habits.unease_at(vec2(60, 50)) == 0
  expect habits.wear[patch_at(vec2(40, 50))] > 0.9 and habits.wear[patch_at(vec2(45, 50))] == 0

  walker.go_to(vec2(1, 85))
  pass(edit habits, edit walker, 300)
  expect habits.unease_at(vec2(45, 50)) < 0.25
}

fn after_a_stroll_in(month: Month) -> Habits {
  var habits = Habits.new(), walker = Walker.new()
  walker.go_to(vec2(40, 20))
  pass(edit habits, edit walker, 12, month: month)
  habits
}

test "a stroll wears the same path in any month, but only worries the geese from October to March" {
  in_october = after_a_stroll_in(:october)
  expect in_october.wear.sum() > 0 and in_october.unease.sum() > 0

  for month in Month.all {
    habits = after_a_stroll_in(month)
    expect habits.wear == in_october.wear
    expect habits.unease
      == if month is :april | :summer { Habits.new().unease } else { in_october.unease }
  }
}
