test watch_ticks {
  8, Fright {}                           => 30
  4, Fright {}                           => 174
  0, Fright {}                           => 318
  8, Fright { strength: 100, age: 0 }    => 230
  8, Fright { strength: 100, age: 900 }  => 130
  8, Fright { strength: 100, age: 1800 } => 30
}

fn ticks_up_in_a_minute(cover: Cover) -> Int {
  var head = Head.new(0), ticks_up = 0
  for _ in 0..60 * ticks_per_second {
    head.tick(cover, 240)
    if head.is_up() { ticks_up += 1 }
  }

  ticks_up
}

test "a goose with neighbors on half of its sides watches far more than one that's surrounded" {
  // These are the number of watches, times the length of each and the time to lower the head.
  expect ticks_up_in_a_minute(4) == 9 * (174 + 10)
  expect ticks_up_in_a_minute(8) == 14 * (30 + 10)
}

test "a startled goose raises its head, and lowers it when its watch is over" {
  var head = Head.new(1000)
  head.startle(8, 50)
  for _ in 0..130 { head.tick(8, 240) }
  expect head.lift == full_lift

  for _ in 0..full_lift { head.tick(8, 240) }
  expect not head.is_up()
}
