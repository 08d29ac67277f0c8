// The cards that lie over the marsh: the notes, the buttons and the report.
import shading { Vec2, vec2 }
import test_tabs { BrowserTab, css, wait }
import ../app { color_of, let_pass, open_marsh, tap, twin_at, where_tap_lands }
import ../helpers { percent_lawn, roaming_places }

with test_tabs

fn is_hatched(tab: BrowserTab, at: Vec2) -> Bool {
  List
    .filled_by(8, k => color_of(tab, at + vec2(F32(k) / 4, 0)))
    .any(color => color.r > color.g + 45)
}

type Card = telescope | report

// The month in the notes, and which of the two cards are showing.
fn month_and_cards(tab: BrowserTab) -> (Text, List<Card>) {
  (tab.texts(css(".date em"))[0], Card.all.filter(card => tab.is_visible(css(".{card.name}"))))
}

test "the notes give the month, and how the edge and the middle spend their time" {
  set_time_limit(12m)
  tab = open_marsh()
  let_pass(tab, 20s)

  // The notes were last taken 20 seconds after the page opened.
  world = twin_at(20s)
  (edge, middle) = (world.census.edge, world.census.middle)
  expect tab.texts(css(".date"))
    == ["October of winter 1 · 140 geese · {percent_lawn(world)}% lawn"]
  expect tab.texts(css(".budget")) == [
    "At the edge: {edge.percent_watching()}% on watch, {edge.eaten_per_second()} blades a second",
    "In the middle: {middle.percent_watching()}% on watch, {middle.eaten_per_second()} blades a second",
  ]
}

test "the buttons hurry the winter, and hatch the ground that the geese fear" {
  set_time_limit(12m)
  tab = open_marsh()
  tap(tab, vec2(20, 74))
  tab.click("Hurry the winter")
  let_pass(tab, 26s)
  expect tab.has_text(css(".date"), "November") and not is_hatched(tab, vec2(24, 74))

  tab.click("Where they fear you")
  let_pass(tab, 200ms)
  expect is_hatched(tab, vec2(24, 74)) and not is_hatched(tab, vec2(70, 76))
}

test "a second press ends the hurry" {
  set_time_limit(12m)
  tab = open_marsh()
  tab.click("Hurry the winter")
  wait(19s)
  expect tab.attribute("Hurry the winter", "aria-pressed") == "true"

  tab.click("Hurry the winter")
  expect tab.attribute("Hurry the winter", "aria-pressed") == "false"
  wait(4s)
  expect tab.texts(css(".date em")) == ["October"]
  wait(2s)
  expect tab.texts(css(".date em")) == ["November"]
}

// The report here is the example in README.md.
test "the report appears once the telescope's goose is out of sight, and goes as October begins" {
  set_time_limit(30m)
  tab = open_marsh()
  wait(600ms)
  tab.click("Hurry the winter")
  wait((505s - 1s) / 5)
  expect month_and_cards(tab) == ("April", [:telescope])

  wait((512s - 505s) / 5)
  expect month_and_cards(tab) == ("April", [:report])
  expect tab.texts(css(".report h2, .report p")) == [
    "The geese have gone north",
    "They left 35% of the marsh as lawn: 0% of the ground near your usual walks, and 39% of the rest.",
    "You never put them to flight.",
    "Of 140 geese, 51 left fat and 0 thin.",
    "Fat geese bring young, and thin ones seldom return.",
    "165 will be back in October, 25 of them young.",
  ]

  wait((581s - 512s) / 5)
  expect month_and_cards(tab) == ("October", [])

  wait((587s - 581s) / 5)
  expect month_and_cards(tab) == ("October", [:telescope])
}

test "the report tells a viewer who kept moving on that they had no usual walks" {
  set_time_limit(30m)
  tab = open_marsh()
  var twin = twin_at(0.4s)
  tab.click("Hurry the winter")
  for at in roaming_places {
    tap(tab, at)
    wait(42s / 5)
    twin.walker.go_to(where_tap_lands(at))
    for _ in 0..42 * 60 {
      if twin.date.month != :april { twin.step() }
    }
  }

  wait(8s)
  expect tab.texts(css(".report p"))[0]
    == "They left {percent_lawn(twin)}% of the marsh as lawn. You had no usual walks."
  expect twin.flocks.sum(flock => flock.flushes) == 2
  expect tab.texts(css(".report p"))[1] == "You put them to flight 2 times."
}
