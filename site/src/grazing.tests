test bite_size {
  0    => 0
  100  => 20
  160  => 32
  450  => 32
  725  => 26
  1000 => 20
}

test "a goose that bites one patch for ever leaves its roots, and it grows back" {
  var sward = Sward.new(2), goose = Grazer.new(Head.new(100))
  sward.grow(1, 5000)
  for _ in 0..500 { goose.bite(edit sward, 1) }
  expect sward.patches == [200, 204] and goose.eaten == 996

  sward.grow(1, 50)
  expect sward.leaf(1) == 54
}

test "a startled goose gets nothing until its head is all the way down" {
  var sward = Sward.new(1), goose = Grazer.new(Head.new(1000))
  sward.grow(0, 300)
  goose.startle(8, 10)
  for _ in 0..60 {
    goose.bite(edit sward, 0)
    goose.tick(8, 240)
  }

  expect goose.eaten == 0

  goose.bite(edit sward, 0)
  expect goose.eaten == 32
}
