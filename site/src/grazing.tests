import ./helpers { grazer_with }

test bite_size {
  0    => 0
  100  => 20
  160  => 32
  450  => 32
  725  => 26
  1000 => 20
}

test "a goose that bites one patch for ever leaves its roots, and it grows back" {
  var sward = Sward.new(2), goose = Grazer.new(Head.new(100))
  sward.grow(1, 5000)
  for _ in 0..500 { goose.bite(edit sward, 1, :october) }
  expect sward.patches == [200, 204] and goose.eaten == 996

  sward.grow(1, 50)
  expect sward.leaf(1) == 54
}

test "a startled goose gets nothing until its head is all the way down" {
  var sward = Sward.new(1), goose = Grazer.new(Head.new(1000))
  sward.grow(0, 300)
  goose.startle(8, 10)
  for _ in 0..60 {
    goose.bite(edit sward, 0, :october)
    goose.tick(8, 240)
  }

  expect goose.eaten == 0

  goose.bite(edit sward, 0, :october)
  expect goose.eaten == 32
}

fn gain_from(leaf: Leaf, reserves: Int, month: Month) -> Int {
  var sward = Sward.new(1), goose = grazer_with(reserves)
  sward.grow(0, leaf)
  eaten = goose.eaten
  goose.bite(edit sward, 0, month)
  gain = goose.reserves - reserves
  expect goose.eaten == eaten + gain and sward.leaf(0) == leaf - gain
  gain
}

test gain_from {
  300, 5000, :march    => 44
  700, 5000, :march    => 39
  1000, 5000, :march   => 32
  300, 15_000, :march  => 32
  700, 15_000, :march  => 27
  1000, 15_000, :march => 20
  400, 0, :march       => 44
  400, 11_999, :march  => 44
  400, 12_000, :march  => 32

  // Hunger stops at the roots.
  15, 5000, :march     => 15
  14, 5000, :march     => 14
  13, 5000, :march     => 13
  1, 5000, :march      => 1
  0, 5000, :march      => 0
  13, 15_000, :march   => 2
}

test "a thin goose takes an ordinary bite in every month but March" {
  for month in Month.all {
    if month != :march { expect gain_from(300, 5000, month) == 32 }
  }
}
