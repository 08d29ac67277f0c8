fn urge_at(month: Month, seconds: u8) -> Urge { Date { month, ticks: Int(seconds) * 60 }.urge() }

test urge_at {
  :october, 1   => :feed
  :november, 1  => :roost
  :november, 40 => :feed
  :november, 72 => :roost
  :april, 1     => :roost
  :april, 40    => :migrate
  :summer, 1    => :migrate
}

test "summer is followed by the next winter" {
  var date = Date { month: :summer, ticks: 0 }
  for _ in 0..32 * 60 { date.step() }
  expect date == Date { winter: 2, month: :october, ticks: 0 }
}
