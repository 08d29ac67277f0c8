fn urge_at(month: Month, seconds: u8) -> Urge { Date { month, ticks: Int(seconds) * 60 }.urge() }

test urge_at {
  :october, 1   => :feed
  :november, 1  => :roost
  :november, 40 => :feed
  :november, 72 => :roost
  :april, 1     => :roost
  :april, 40    => :migrate
  :summer, 1    => :migrate
}

test "summer is followed by the next winter" {
  var date = Date { month: :summer, ticks: 0 }
  for _ in 0..32 * 60 { date.step() }
  expect date == Date { winter: 2, month: :october, ticks: 0 }
}

test "a year takes just under ten minutes, and its winter ends once, after 520 seconds" {
  var date = Date { ticks: 0 }, ticks = 0, endings = List<Int>()
  while date.winter == 1 {
    ticks += 1
    if date.is_last_tick_of_winter() { endings.push(ticks) }
    date.step()
  }

  expect ticks == 597 * 60 and endings == [520 * 60]
}
