import random
import shading { Vec2, vec2 }
import ./flight { Flight }
import ./helpers { goose_with, lawn, marsh_with_a_lawn, mud, pool, tall_grass }
import ./marsh { center_of, patch_count }
import ./terrain
import ./vigilance { Cover, Fear }
import ./world { World }

test "a portrait gives a goose's reasons for the length of its watch" {
  var rng = random.new(1)
  var goose = Goose.new(7, vec2(60, 40), edit rng)
  goose.neighbors.cover = 5
  expect Portrait.of(goose, :grazing, Marsh.new(), :october) == Portrait {
    name: "Goose 7",
    doing: "tugging at tall grass",
    is_flying: false,
    neighbors: "Neighbors on 5 of 8 sides",
    fright: "No recent fright",
    watch: "So it watches for 2.3 s",
    eaten: "0 blades eaten",
    reserves: "Reserves: 0 blades",
    percent_full: 0,
  }

  goose.take_fright()
  for _ in 0..180 { goose.grazer.tick(5, 100) }
  shaken = Portrait.of(goose, :grazing, Marsh.new(), :october)
  expect shaken.doing == "keeping watch" and shaken.fright == "Frightened 3 s ago"
  expect shaken.watch == "So it watches for 5.6 s"
}

test "a portrait gives this winter's reserves and a lifetime's meals, and says who's young" {
  var goose = Goose { ..goose_with(141, 9400), is_young: true }
  seen = Portrait.of(goose, :grazing, Marsh.new(), :october)
  expect [seen.name, seen.reserves] == ["Young goose 141", "Reserves: 9,400 blades"]
  expect seen.percent_full == 29.375

  goose.grazer.begin_winter()
  later = Portrait.of(goose, :grazing, Marsh.new(), :october)
  expect [later.eaten, later.reserves] == ["9,400 blades eaten", "Reserves: 0 blades"]
}

expect percent_of_bar(40_000) == 100

test "a portrait says what a goose is doing" {
  var rng = random.new(1), marsh = Marsh.new()
  var goose = Goose.new(7, vec2(60, 40), edit rng)
  month: Month = each(:october, :march)
  expect doing(Goose { ..goose, footing: :airborne }, :grazing, marsh, month) == "flying"
  expect doing(Goose { ..goose, push_left: 1 }, :grazing, marsh, month) == "pushing inward"
  expect doing(Goose { ..goose, at: pool }, :grazing, marsh, month) == "afloat"

  for _ in 0..25 {
    goose.grazer.bite(edit marsh.sward, patch_at(goose.at), :october)
  }

  expect doing(goose, :grazing, marsh, :october) == "cropping the lawn"
}

test "if its flock isn't grazing, a goose is waiting, unless there's something else to say of it" {
  var rng = random.new(1)
  (goose, marsh) = (Goose.new(7, vec2(60, 40), edit rng), Marsh.new())
  activity: Activity = each(:resting, :flying(Flight.new(goose.at, vec2(1, 0), goose.at)))
  month: Month = each(:october, :march)
  expect doing(goose, activity, marsh, month) == "waiting for the others"
  expect doing(Goose { ..goose, footing: :airborne }, activity, marsh, month) == "flying"
  expect doing(Goose { ..goose, push_left: 1 }, activity, marsh, month) == "pushing inward"
  expect doing(Goose { ..goose, at: pool }, activity, marsh, month) == "afloat"
  expect doing(Goose { ..goose, at: mud }, activity, marsh, month) == "on the mud"

  var watcher = copy goose
  watcher.take_fright()
  expect doing(watcher, activity, marsh, month) == "keeping watch"
}

fn caption_of(reserves: Int, at: Vec2, month: Month) -> Text {
  Portrait.of(Goose { ..goose_with(7, reserves), at }, :grazing, marsh_with_a_lawn(), month).doing
}

test caption_of {
  11_999, lawn, :march       => "feeding hungrily"
  11_999, tall_grass, :march => "feeding hungrily"
  12_000, lawn, :march       => "cropping the lawn"
  12_000, tall_grass, :march => "tugging at tall grass"
  5000, lawn, :february      => "cropping the lawn"
  5000, lawn, :october       => "cropping the lawn"
  5000, mud, :march          => "on the mud"
}

test "a thin young goose feeds hungrily in March, until it looks up" {
  var goose = Goose { ..goose_with(141, 9000), is_young: true, at: each(lawn, tall_grass) }
  marsh = marsh_with_a_lawn()
  seen = Portrait.of(goose, :grazing, marsh, :march)
  expect [seen.name, seen.doing] == ["Young goose 141", "feeding hungrily"]

  goose.grazer.look_up(8)
  expect Portrait.of(goose, :grazing, marsh, :march).doing == "keeping watch"
}

test "a goose that looked up alone is still said to watch long once the others have joined it" {
  var rng = random.new(1)
  var goose = Goose.new(7, vec2(60, 40), edit rng)
  goose.grazer.look_up(0)
  goose.neighbors.cover = 8
  for _ in 0..4 * ticks_per_second { goose.grazer.tick(8, 100) }
  seen = Portrait.of(goose, :grazing, Marsh.new(), :october)
  expect seen.doing == "keeping watch" and seen.watch == "So it watches for 5.3 s"
  expect seen.neighbors == "Had neighbors on 0 of 8 sides"
}

type Happening = pass(ticks: u8) | neighbors_move(Cover) | fright(Fear)
type Happenings = List<Happening> where it.size <= 20

fn ticks_until_neck_falls(take goose: Goose) -> Int {
  var ticks = 0
  while goose.grazer.head.watch_left > 0 {
    goose.grazer.tick(goose.neighbors.cover, 100)
    ticks += 1
  }

  ticks
}

// A calm goose looks up alone. That many seconds later it's surrounded, and takes a mild fright.
fn goose_frightened_after(seconds: Int) -> Goose {
  var rng = random.new(1)
  var goose = Goose.new(7, vec2(60, 40), edit rng)
  goose.grazer.look_up(0)
  for _ in 0..seconds * ticks_per_second { goose.grazer.tick(0, 100) }
  goose.neighbors.cover = 8
  goose.grazer.startle(8, 37)
  goose
}

test "a fright early in a long watch leaves the goose to finish it, and the telescope shows that one" {
  goose = goose_frightened_after(1)
  expect 60 + ticks_until_neck_falls(goose) == 318  // That's 5.3 seconds.

  seen = Portrait.of(goose, :grazing, Marsh.new(), :october)
  expect [seen.neighbors, seen.fright, seen.watch]
    == ["Had neighbors on 0 of 8 sides", "Frightened 0 s ago", "So it watches for 5.3 s"]
}

test "a fright late in a long watch begins a new one, and the telescope shows that" {
  goose = goose_frightened_after(4)
  expect 240 + ticks_until_neck_falls(goose) == 344  // That's 5.7 seconds.

  seen = Portrait.of(goose, :grazing, Marsh.new(), :october)
  expect [seen.neighbors, seen.fright, seen.watch]
    == ["Neighbors on 8 of 8 sides", "Frightened 0 s ago", "So it watches for 1.7 s"]
}

test "a fright that begins no watch is still passed on, and lengthens the next" {
  var goose = goose_frightened_after(1)
  for _ in 0..15 { goose.grazer.tick(8, 100) }
  expect goose.sighting()?.call == 34

  // Five seconds on, 30 is left of the fright of 37.
  for _ in 15..5 * ticks_per_second { goose.grazer.tick(8, 100) }
  goose.grazer.look_up(8)
  expect ticks_until_neck_falls(goose) == 30 + 2 * 30
}

test "whatever happens during a watch, the telescope agrees with a stopwatch" (
  happenings: Happenings,
) {
  marsh = Marsh.new()
  var rng = random.new(1)
  var goose = Goose.new(7, vec2(60, 40), edit rng), stopwatch = 0, cover_at_start = 0
  for happening in happenings {
    match happening {
      :pass(ticks) => for _ in 0..ticks {
        was_watching = goose.grazer.head.watch_left > 0
        goose.grazer.tick(goose.neighbors.cover, 100)
        stopwatch += 1
        if not was_watching { (stopwatch, cover_at_start) = (0, goose.neighbors.cover) }
      }
      :neighbors_move(cover) => goose.neighbors.cover = cover
      :fright(strength) => {
        under_way = ticks_until_neck_falls(goose)
        goose.grazer.startle(goose.neighbors.cover, strength)
        afresh = watch_ticks(goose.neighbors.cover, goose.grazer.head.last_fright)
        expect ticks_until_neck_falls(goose) == max(under_way, afresh)
        if afresh >= under_way { (stopwatch, cover_at_start) = (0, goose.neighbors.cover) }
      }
    }

    if goose.grazer.head.watch_left == 0 { continue }
    seconds = F64(stopwatch + ticks_until_neck_falls(goose)) / 60
    seen = Portrait.of(goose, :grazing, marsh, :october)
    expect seen.watch == "So it watches for {seconds.to_fixed(1)} s"
    expect seen.neighbors.ends_with(" on {cover_at_start} of 8 sides")
  }
}

test "a goose on the bare mud around a pool isn't said to be cropping a lawn" {
  var rng = random.new(1)
  goose = Goose.new(7, mud, edit rng)
  expect 0 < terrain.dryness(goose.at) < terrain.mud_width
  expect doing(goose, :grazing, Marsh.new(), :october) == "on the mud"
}

// The model goes by the lie of the land and the height of the grass.
fn caption_by_hand(at: Vec2, marsh: Marsh) -> Str {
  if terrain.dryness(at) < 0 { return "afloat" }
  if not terrain.is_grassy(at) { return "on the mud" }
  if marsh.leaf_at(at) <= 550 { "cropping the lawn" } else { "tugging at tall grass" }
}

test "all over a grazed marsh, a goose's caption fits the ground, whatever its neighbors" {
  set_time_limit(2m)
  marsh = World.opening(1).marsh
  var rng = random.new(1), captions = Set<Text>()
  for patch in 0..patch_count {
    var goose = Goose.new(7, center_of(patch), edit rng)
    goose.neighbors.cover = rng.below(9)
    caption = Portrait.of(goose, :grazing, marsh, :october).doing
    expect caption == caption_by_hand(goose.at, marsh)
    captions.add(caption)
  }

  expect captions.size == 4
}
