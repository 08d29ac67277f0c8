import ../helpers { face_of, goose_with, noon, place_on, pool }

const window = View.of_marsh(vec2(960, 600), 60)

// Other tests find the parts of a goose from its figure, so they rely on this.
test "a figure has its goose's place, facing and altitude, and a young one is 0.74 of the size" {
  (is_young, size) = each<(Bool, F32)>((false, 1), (true, 0.74))
  goose = Goose { ..goose_with(1, 0), is_young, facing: each(-1, 1), altitude: each(0, 5) }
  figure = GooseFigure.of(goose)
  expect (figure.at, figure.facing, figure.altitude) == (goose.at, goose.facing, goose.altitude)
  expect figure.size() == size
  expect GooseFigure.of(Goose { ..goose, at: pool, altitude: 0 }).altitude == -size / 2
}

// The pixels of a goose at noon, at the size that it has on the marsh in a window of 960 by 600.
fn pixels_of(goose: Goose) -> List<Rgba> {
  (figure, corner) = (GooseFigure.of(goose), window.project(goose.at) - vec2(2, 3))
  List
    .filled_by(32 * 32, k => corner + vec2(F32(k % 32), F32(k / 32)) / 8)
    .map(place => figure.color_at(place, window, noon))
    .filter(color => color.a > 0.5)
}

fn white_of(reserves: Int) -> Int {
  pixels_of(goose_with(1, reserves)).count(color => color.b > 0.4)
}

test "a belly fills out with its reserves, and a fat goose shows far more white than a thin one" {
  whites = [0, 11_999, 16_000, 20_000, 26_000].map(white_of)
  for k in 1..whites.size { expect whites[k] > whites[k - 1] }
  expect white_of(20_000) > white_of(11_999) * 3 / 2
}

test "a young goose is smaller and browner than a grown one with the same reserves" {
  goose = goose_with(1, each(0, 20_000))
  (grown, young) = (pixels_of(goose), pixels_of(Goose { ..goose, is_young: true }))
  expect young.size < grown.size * 2 / 3
  expect young.all(color => color.r > color.g > color.b)
  expect grown.count(color => color.r > color.b * 1.5) == 0
}

// Straw, rusty straw, the thatch between the tufts, stubble and lush lawn.
const grasses = [
  rgb(0.68, 0.52, 0.22), rgb(0.5, 0.25, 0.09), rgb(0.2, 0.16, 0.05), rgb(0.19, 0.3, 0.06),
  rgb(0.05, 0.19, 0.05),
]

// How far a goose's pixels are from the color of the grass behind it, on average, as a screen
// shows them.
fn contrast(goose: Goose, grass: Rgb) -> F32 {
  (pixels, behind) = (pixels_of(goose), grass * noon.falling_on(goose.at))
  total = pixels.sum(color => {
    gap = (color.rgb() + behind * (1 - color.a)).to_srgb() - behind.to_srgb()
    abs(gap.r) + abs(gap.g) + abs(gap.b)
  })

  total / F32(pixels.size)
}

type Stance = grazing | pushing | watching

fn goose_in(pose: Stance, reserves: Int) -> Goose {
  var goose = goose_with(1, reserves)
  match pose {
    :grazing => {}
    :pushing => goose.push_left = 100
    :watching => {
      goose.grazer.look_up(0)
      for _ in 0..20 { goose.grazer.tick(0, 100) }
    }
  }

  goose
}

test "against any grass, a young goose stands out about as much as a grown one" {
  goose = goose_in(each(:grazing, :pushing, :watching), each(0, 16_000, 26_000))
  for grass in grasses {
    expect contrast(Goose { ..goose, is_young: true }, grass) > contrast(goose, grass) * 0.9
  }
}

test "young or grown, a goose has a white face and a dark neck" {
  goose = Goose { ..goose_in(each(:grazing, :pushing, :watching), 0), is_young: each(false, true) }
  figure = GooseFigure.of(goose)
  face = figure.color_at(place_on(figure, face_of(figure), window), window, noon)
  neck = figure.color_at(place_on(figure, figure.pose.nape, window), window, noon)
  expect min(face.r, min(face.g, face.b)) > 0.6 and max(neck.r, max(neck.g, neck.b)) < 0.03
}
