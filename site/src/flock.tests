// Steps a flock of ten, of which `close` are that many paces from the walker and the rest are far
// off.
fn flock_after_meeting(close: Int, paces: F32, is_walking: Bool) -> Flock {
  var walker = Walker.new(), marsh = Marsh.new(), rng = random.new(1)
  if is_walking { walker.step() }
  var flock = Flock.new(10, vec2(52, 30), edit rng)
  for number in 0..close { flock.geese[number].at = walker.at - vec2(0, paces) }
  habits = Habits.new()
  around = Surroundings { walker, habits, sightings: [], rival: vec2(100, 60), urge: :feed }
  flock.step(edit marsh, around, edit rng)
  flock
}

fn is_put_to_flight(close: Int, paces: F32, is_walking: Bool) -> Bool {
  flock_after_meeting(close, paces, is_walking).activity is :flying(_)
}

// It takes three geese that can't bear the walker, who can stand closer than they can walk.
test is_put_to_flight {
  3, 7.9, true  => true
  2, 7.9, true  => false
  3, 8.1, true  => false
  3, 5.1, false => false
  3, 4.9, false => true
}

test "being put to flight is the worst of frights, even for geese that never saw the walker" {
  flock = flock_after_meeting(3, 7, true)
  expect flock.flushes == 1
  expect flock.geese.all(
    goose => goose.is_watching() and goose.grazer.head.last_fright.fear() == 100
  )
}
