// Following one goose on the page, through the telescope.
import shading { vec2 }
import test_tabs { BrowserTab, css, wait }
import ../app {
  color_on, draw_route, hurry_for, is_black, is_gold, is_white, let_pass, on_screen, open_marsh,
  point_to_goose, twin_at, where_tap_lands,
}
import ../goose { Goose }
import ../helpers { lay_route, run_for }
import ../portrait { Portrait }

with test_tabs

// Looks up from a goose's feet for the first gold, and gives it in paces forward and up.
fn pin_tip(tab: BrowserTab, canvas: Str, feet: (F64, F64), pixels_to_a_pace: F64) -> (F64, F64) {
  for row in 6..32 {
    for column in -10..=10 {
      (forward, up) = (F64(column) / 10, F64(row) / 10)
      (x, y) = (feet.0 + forward * pixels_to_a_pace, feet.1 - up * pixels_to_a_pace)
      if is_gold(tab.color_at(css(canvas), x, y)) { return (forward, up) }
    }
  }

  panic("no pin")
}

// Goose 1 faces right. Its back is a pace high, and the pin's very tip is too fine to be pure gold.
fn expect_pin_on_back(tab: BrowserTab, goose: Goose) {
  on_marsh = pin_tip(tab, "#marsh", on_screen(goose.at), 8)
  expect -0.9 <= on_marsh.0 <= 0.2 and 0.9 <= on_marsh.1 <= 1.45
  in_eyepiece = pin_tip(tab, "#eyepiece", (84, 114), 30)
  expect -0.9 <= in_eyepiece.0 <= 0.2 and 0.9 <= in_eyepiece.1 <= 1.3
}

// ## Choosing a goose

test "the telescope shows the goose that's pointed at, and moves on when it's clicked" {
  set_time_limit(12m)
  tab = open_marsh()
  goose = twin_at(0.4s).geese()[100]
  point_to_goose(tab, goose)
  let_pass(tab, 200ms)
  expect tab.has_text(css(".portrait h2"), "Goose 101, ")
  seen = Portrait.of(goose, :grazing, twin_at(0.4s).marsh, :october)
  lines = tab.texts(css(".portrait p"))
  expect lines[..3] == [seen.neighbors, seen.fright, seen.watch]
    and lines[3].ends_with("blades eaten")

  // The eyepiece is 168 pixels across, with 30 to a pace.
  breast_x = 84 + F64(goose.facing) * 16
  expect is_white(tab.color_at(css("#eyepiece"), 84, 98))
  expect is_black(tab.color_at(css("#eyepiece"), breast_x, 92))
  expect is_gold(tab.color_at(css("#eyepiece"), 84 - F64(goose.facing) * 10, 72))

  tab.click("Watch another goose")
  wait(200ms)
  expect tab.has_text(css(".portrait h2"), "Goose 14, ")
}

test "pointing at a head or a body chooses that goose, and pointing at grass chooses none" {
  set_time_limit(12m)
  cases: List<(F64, F64, Text)> = [
    (472, 426, "Goose 33, keeping watch"),
    (467, 437, "Goose 33, keeping watch"),
    (470, 420, "Goose 88, cropping the lawn"),
    (405, 332, "Goose 55, keeping watch"),
    (200, 450, "Goose 1, cropping the lawn"),
  ]
  (x, y, heading) = cases[each(0..5)]
  tab = open_marsh()
  tab.point_at(css("#marsh"), x, y)
  wait(200ms)
  expect tab.texts(css(".portrait h2")) == [heading]
}

test "a finger chooses no goose, even one that's left down after another has drawn a route" {
  set_time_limit(12m)
  tab = open_marsh()
  tab.finger_down(css("#marsh"), 200, 450)
  tab.finger_down(css("#marsh"), 300, 450, finger: 2)
  tab.finger_move(css("#marsh"), 467, 437)
  tab.finger_up()
  tab.finger_move(css("#marsh"), 467, 437, finger: 2)
  tab.finger_up(finger: 2)
  wait(200ms)
  expect tab.texts(css(".portrait h2")) == ["Goose 1, cropping the lawn"]
}

test "pointing at a young goose's raised head chooses it, and not the goose behind" {
  set_time_limit(30m)
  tab = open_marsh()
  tab.click("Hurry the winter")
  wait(122s)
  tab.point_at(css("#marsh"), 678, 454)
  wait(200ms)
  expect tab.has_text(css(".portrait h2"), "Young goose 148, ")
}

test "the telescope stays on its goose over the summer, and the young can be pointed at" {
  set_time_limit(30m)
  tab = open_marsh()
  point_to_goose(tab, twin_at(0.4s).geese()[100])
  tab.click("Hurry the winter")
  wait(122s)
  expect tab.has_text(css(".portrait h2"), "Goose 101, ")

  young = twin_at(610.4s).geese().filter(goose => goose.is_young)
  point_to_goose(tab, young[0])
  wait(200ms)
  expect tab.has_text(css(".portrait h2"), "Young goose 141, ")
}

test "if its goose doesn't come back, the telescope moves to the lowest number that does" {
  set_time_limit(30m)
  tab = open_marsh()
  var twin = twin_at(0.4s)
  (start, end) = (vec2(3, 40), vec2(117, 40))
  draw_route(tab, [start, end])
  lay_route(edit twin.walker, [start, end].map(where_tap_lands))
  run_for(edit twin, 600s)

  back = twin.geese().map(goose => goose.number)
  gone = twin_at(0.4s).geese().last_where(goose => not back.has(goose.number)) else panic("none")
  point_to_goose(tab, gone)
  tab.click("Hurry the winter")
  wait(200ms)
  expect tab.has_text(css(".portrait h2"), "Goose {gone.number}, ")

  wait(120s)
  expect tab.has_text(css(".portrait h2"), "Goose {back.sorted()[0]}, ")
  expect tab.has_text(css(".date"), "October of winter 2 · {back.size} geese")
}

// ## What's shown of it

test "the pin touches the back of the goose that's followed, and leaves its raised face clear" {
  set_time_limit(12m)
  tab = open_marsh(is_drawn: true)
  expect tab.texts(css(".portrait h2")) == ["Goose 1, cropping the lawn"]
  expect_pin_on_back(tab, twin_at(0.4s).geese()[0])

  let_pass(tab, 1400ms)
  goose = twin_at(1.8s).geese()[0]
  expect tab.texts(css(".portrait h2")) == ["Goose 1, keeping watch"]
  expect_pin_on_back(tab, goose)
  expect is_white(color_on(tab, goose, vec2(0.68, 2)))
  expect is_white(tab.color_at(css("#eyepiece"), 84 + 20, 114 - 59))
}

test "the telescope says that a goose is waiting while the rest of its flock lands" {
  set_time_limit(12m)
  tab = open_marsh()
  point_to_goose(tab, twin_at(0.4s).geese()[70])

  // At 341 seconds, this goose is down and has finished its watch. The other flock is grazing.
  hurry_for(tab, 68s)
  wait(600ms)
  expect tab.texts(css(".portrait h2")) == ["Goose 71, waiting for the others"]

  wait(400ms)
  expect tab.texts(css(".portrait h2")) == ["Goose 71, tugging at tall grass"]
}

test "in March, the telescope says that a thin goose is feeding hungrily until it has 12,000" {
  set_time_limit(12m)
  tab = open_marsh()
  point_to_goose(tab, twin_at(0.4s).geese()[14])

  // This is the one goose that's thin in March, and at 427 seconds it's at its breakfast.
  hurry_for(tab, 85s)
  wait(2s)
  expect tab.texts(css(".portrait h2")) == ["Goose 15, feeding hungrily"]
  expect tab.has_text(css(".portrait"), "Reserves: 11,715 blades")

  wait(2s)
  expect tab.texts(css(".portrait h2")) == ["Goose 15, cropping the lawn"]
  expect tab.has_text(css(".portrait"), "Reserves: 12,119 blades")
}

test "the telescope gives a goose's reserves, on a bar with marks for thin and fat" {
  set_time_limit(12m)
  tab = open_marsh()

  // By now it's flying, so it has less than it has eaten.
  wait(60s)
  reserves = twin_at(60.4s).geese()[0].grazer.reserves
  expect tab.texts(css(".portrait p"))
    == ["7,220 blades eaten", "Reserves: {reserves.with_commas()} blades"]
  expect tab.texts(css(".thin, .fat")) == ["thin", "fat"]

  [bar, level, thin, fat] = tab.bounding_boxes(css(".gauge, .gauge span")) else panic("no bar")
  for (x, blades) in [
    (level.x + level.width, reserves),
    (thin.x + thin.width, 12_000),
    (fat.x, 20_000),
  ] {
    expect (x - bar.x - bar.width * F64(blades) / 32_000).abs() < 1
  }
}
