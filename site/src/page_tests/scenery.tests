// The page's picture of the marsh: its grass, its landmarks and its year.
import shading { Vec2, vec2 }
import test_tabs { BrowserTab, css, wait }
import ../app {
  color_of, grain_at, is_black, is_blue, is_green, is_tawny, is_white, let_pass, open_marsh,
  twin_at,
}
import ../helpers { percent_lawn }
import ../marsh
import ../world { World }

with test_tabs

// The places that were rough at first, but are now mown all around, and have no goose near them.
fn empty_lawns(world: World) -> List<Vec2> {
  (geese, before) = (world.geese(), twin_at(0.4s).marsh)
  around = [
    vec2(-2, -2), vec2(2, -2), vec2(0, 0), vec2(1, 0), vec2(2, 0), vec2(0, 2), vec2(1, 1),
    vec2(-2, 2), vec2(2, 2),
  ]
  world.marsh.grassy.map(marsh.center_of)
    .filter(at => before.leaf_at(at) > 750)
    .filter(at => around.all(step => world.marsh.leaf_at(at + step) is 30..=400))
    .filter(at => geese.all(goose => (goose.at - at).length() > 4))
}

// Even a lawn has short tufts, which any one line may happen to cross. So this takes five lines,
// a pixel apart, which cover the place from back to front.
fn is_smooth(tab: BrowserTab, at: Vec2) -> Bool {
  List.filled_by(5, k => grain_at(tab, at + vec2(0, F32(k - 2) / 4.278))).sum() < 5 * 5
}

// Flakes stand out against the dark shore on the far side of the estuary, away from the lighthouse.
fn shows_snow(tab: BrowserTab) -> Bool {
  List
    .filled_by(480, k => vec2(F32(k) / 4, -15))
    .filter(at => (at.x - 57).abs() > 2)
    .any(at => color_of(tab, at, altitude: 0.25).r > 150)
}

test "the first screen has sky, sea, a pool, rough grass, a lighthouse and a boat" {
  set_time_limit(12m)
  tab = open_marsh(is_drawn: true)
  expect is_blue(color_of(tab, vec2(60, -15), altitude: 16))
  expect is_blue(color_of(tab, vec2(60, -4)))
  expect is_blue(color_of(tab, vec2(66, 61)))
  expect is_tawny(color_of(tab, vec2(30, 76)))
  expect is_white(color_of(tab, vec2(57, -13.5), altitude: 1.4))
  expect color_of(tab, vec2(107, -5), altitude: 0.3).r < 60
}

test "rough grass is drawn as separate blades" {
  set_time_limit(12m)
  expect grain_at(open_marsh(is_drawn: true), vec2(30, 76)) > 5
}

test "a smooth green lawn appears where a flock has been" {
  set_time_limit(12m)
  tab = open_marsh(is_drawn: true)
  lawns = empty_lawns(twin_at(80.4s))
  expect not is_green(color_of(tab, lawns[0]))

  let_pass(tab, 80s)
  expect lawns.all(at => is_green(color_of(tab, at)))
  expect lawns.filter(at => not is_smooth(tab, at)) == []
  expect lawns.sum(at => grain_at(tab, at)) < 4 * lawns.size
}

test "the year brings night, frost, snow, flowers and a report on the winter" {
  set_time_limit(30m)
  tab = open_marsh(is_drawn: true)
  margin = List.filled_by(40, k => vec2(F32(k) * 3 + 1, 76))
  blue_in_autumn = margin.sum(at => color_of(tab, at).b) / 40
  expect not shows_snow(tab)

  tab.click("Hurry the winter")
  let_pass(tab, 20s)
  expect is_black(color_of(tab, vec2(20, -15), altitude: 16))
  expect is_white(color_of(tab, vec2(71.1, -15), altitude: 10.7))  // This is the moon.

  let_pass(tab, 37s)
  expect shows_snow(tab)
  expect tab.has_text(css(".date"), "January of winter 1") and tab.count(css(".report")) == 0
  expect margin.sum(at => color_of(tab, at).b) / 40 > blue_in_autumn + 45

  let_pass(tab, 42s)
  tab.click("Hurry the winter")
  let_pass(tab, 66s)
  colors = margin.map(at => color_of(tab, at))
  expect colors.count(is_green) > 15 and colors.any(color => color.b > color.g)

  lawn = percent_lawn(twin_at(499.4s))
  expect tab.texts(css(".date")) == ["Summer"]
  expect tab.has_text(
    css(".report"),
    "They left {lawn}% of the marsh as lawn: 0% of the ground near your usual walks, and 39% of the rest.",
  )
  expect tab.has_text(css(".report"), "You never put them to flight.")
  expect tab.texts(css(".report p"))[2..] == [
    "Of 140 geese, 51 left fat and 0 thin.",
    "Fat geese bring young, and thin ones seldom return.",
    "165 will be back in October, 25 of them young.",
  ]

  wait(20s)
  expect tab.texts(css(".date"))[0].starts_with("October of winter 2 · 165 geese · ")
}
