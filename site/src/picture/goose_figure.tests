import ../helpers { goose_with, noon }

// The pixels of a goose at noon, at the size that it has on the marsh in a window of 960 by 600.
fn pixels_of(goose: Goose) -> List<Rgba> {
  view = View.of_marsh(vec2(960, 600), 60)
  (figure, corner) = (GooseFigure.of(goose), view.project(goose.at) - vec2(2, 3))
  List
    .filled_by(32 * 32, k => corner + vec2(F32(k % 32), F32(k / 32)) / 8)
    .map(place => figure.color_at(place, view, noon))
    .filter(color => color.a > 0.5)
}

fn white_of(reserves: Int) -> Int {
  pixels_of(goose_with(1, reserves)).count(color => color.b > 0.4)
}

test "a belly fills out with its reserves, and a fat goose shows far more white than a thin one" {
  whites = [0, 11_999, 16_000, 20_000, 26_000].map(white_of)
  for k in 1..whites.size { expect whites[k] > whites[k - 1] }
  expect white_of(20_000) > white_of(11_999) * 3 / 2
}

test "a young goose is smaller and browner than a grown one with the same reserves" {
  goose = goose_with(1, each(0, 20_000))
  (grown, young) = (pixels_of(goose), pixels_of(Goose { ..goose, is_young: true }))
  expect young.size < grown.size * 2 / 3
  expect young.all(color => color.r > color.g > color.b)
  expect grown.count(color => color.r > color.b * 1.5) == 0
}
