// The cards that lie over the marsh: the notes, the buttons and the report.
import shading { Vec2, vec2 }
import test_tabs { BrowserTab, css, wait }
import ../app { color_of, let_pass, open_marsh, tap, twin_at, where_tap_lands }
import ../helpers { percent_lawn, roaming_places }

with test_tabs

fn is_hatched(tab: BrowserTab, at: Vec2) -> Bool {
  List
    .filled_by(8, k => color_of(tab, at + vec2(F32(k) / 4, 0)))
    .any(color => color.r > color.g + 45)
}

test "the notes give the month, and how the edge and the middle spend their time" {
  set_time_limit(12m)
  tab = open_marsh()
  let_pass(tab, 20s)

  // The notes were last taken 20 seconds after the page opened.
  world = twin_at(20s)
  (edge, middle) = (world.census.edge, world.census.middle)
  expect tab.texts(css(".date"))
    == ["October of winter 1 · 140 geese · {percent_lawn(world)}% lawn"]
  expect tab.texts(css(".budget")) == [
    "At the edge: {edge.percent_watching()}% on watch, {edge.eaten_per_second()} blades a second",
    "In the middle: {middle.percent_watching()}% on watch, {middle.eaten_per_second()} blades a second",
  ]
}

test "the buttons hurry the winter, and hatch the ground that the geese fear" {
  set_time_limit(12m)
  tab = open_marsh()
  tap(tab, vec2(20, 74))
  tab.click("Hurry the winter")
  let_pass(tab, 26s)
  expect tab.has_text(css(".date"), "November") and not is_hatched(tab, vec2(24, 74))

  tab.click("Where they fear you")
  let_pass(tab, 200ms)
  expect is_hatched(tab, vec2(24, 74)) and not is_hatched(tab, vec2(70, 76))
}

test "the report tells a viewer who kept moving on that they had no usual walks" {
  set_time_limit(30m)
  tab = open_marsh()
  var twin = twin_at(0.4s)
  tab.click("Hurry the winter")
  for at in roaming_places {
    tap(tab, at)
    wait(42s / 5)
    twin.walker.go_to(where_tap_lands(at))
    for _ in 0..42 * 60 {
      if twin.date.month != :april { twin.step() }
    }
  }

  wait(8s)
  expect tab.texts(css(".report p"))[0]
    == "They left {percent_lawn(twin)}% of the marsh as lawn. You had no usual walks."
  expect twin.flocks.sum(flock => flock.flushes) == 2
  expect tab.texts(css(".report p"))[1] == "You put them to flight 2 times."
}
