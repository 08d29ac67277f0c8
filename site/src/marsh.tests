import ./helpers { pool, tall_grass }

test "a patch's center is in that patch" (patch: Patch) {
  expect patch_at(center_of(patch)) == patch
}

test "a new marsh is mostly grass, and has no lawn" {
  marsh = Marsh.new()
  expect marsh.grassy.size > patch_count * 3 / 4
  expect not marsh.grassy.any(patch => marsh.is_lawn(patch))
}

test "grass grows on the land, and not in a pool" {
  var marsh = Marsh.new()
  before = marsh.leaf_at(tall_grass)
  for tick in 0..10 * ticks_per_second { marsh.grow(tick) }
  expect marsh.leaf_at(tall_grass) == before + 10
  expect marsh.leaf_at(pool) == 0
}

test "grass is lawn until it's taller than 550" {
  var marsh = Marsh.new()
  bare = patch_at(pool)
  marsh.sward.grow(bare, 550)
  expect marsh.is_lawn(bare)

  marsh.sward.grow(bare, 1)
  expect not marsh.is_lawn(bare)
}
