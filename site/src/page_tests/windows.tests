// The page in windows of other shapes.
import shading { vec2 }
import test_tabs { BrowserTab, css, wait }
import ../app { let_pass, open_marsh }
import ../helpers { numbers_from }
import ../picture/view { View }

with test_tabs

const phones = [
  (320, 480), (360, 560), (375, 553), (360, 740), (390, 664), (430, 932), (568, 320), (667, 331),
  (740, 300), (844, 390),
]

// The walker is 4.6 paces tall, and may stand anywhere from 4 paces in from the sea to the sea
// wall.
fn expect_room_on_phones(tab: BrowserTab) {
  for (width, height) in phones {
    tab.resize(width, height)
    view = View.of_marsh(vec2(F32(width), F32(height)), 60)
    head = F64((view.project(vec2(60, 4), altitude: 4.6).y - view.camera.top_left.y) / view.pixel)
    feet = F64((view.project(vec2(60, 85)).y - view.camera.top_left.y) / view.pixel)

    boxes = tab.bounding_boxes(css(".card, .telescope button"))
    expect boxes.all(box => box.x >= 0 and box.x + box.width <= F64(width))
    expect boxes.all(box => box.y >= 0 and box.y + box.height <= F64(height))
    expect boxes.all(box => boxes.count(other => box.overlaps(other)) == 1)
    expect boxes.filter(box => box.y + box.height > head and box.y < feet) == []
    expect not tab.overflows_horizontally(css(".notes"))
  }
}

// How far the lighthouse is from the left of a window of 390 by 700, going by its red band.
fn lighthouse_x(tab: BrowserTab) -> Int {
  band = numbers_from(0, 389).filter(x => {
    color = tab.color_at(css("#marsh"), F64(x), 171)
    color.r > color.g + 45
  })

  band.sum() / band.size
}

test "a narrow window keeps still while a finger is down, and then follows the walker" {
  set_time_limit(12m)
  tab = open_marsh()
  tab.resize(390, 700)
  wait(4s)
  tab.finger_down(css("#marsh"), 40, 560)
  for time in [200ms, 4800ms, 5s] {
    let_pass(tab, time)
    expect (lighthouse_x(tab) - 162).abs() <= 2
  }

  tab.finger_up()
  let_pass(tab, 5s)
  expect (lighthouse_x(tab) - 215).abs() <= 3
}

test "on a phone, the cards fit the screen and keep clear of each other" {
  set_time_limit(12m)
  tab = open_marsh()
  tab.resize(360, 740)
  boxes = tab.bounding_boxes(css(".card, #eyepiece"))
  expect boxes.all(box => box.x >= 0 and box.x + box.width <= 360)
  expect boxes.all(box => boxes.count(other => box.overlaps(other)) == 1)
}

test "on any phone, neither the telescope nor the report overlaps a card or hides the walker" {
  set_time_limit(30m)
  tab = open_marsh(has_touch_screen: true)
  wait(600ms)
  expect tab.count(css(".portrait p")) == 5
  expect_room_on_phones(tab)

  tab.click("Hurry the winter")
  wait(106s)
  expect tab.count(css(".report p")) == 5
  expect_room_on_phones(tab)
}

// In summer, every goose is more than 60 paces beyond the marsh's left end.
test "however wide the window, the north is out of sight" {
  set_time_limit(12m)
  tab = open_marsh()
  tab.resize(1800, 300)
  box = tab.bounding_box(css("#marsh"))
  expect View.of_marsh(vec2(F32(box.width), F32(box.height)), 60).camera.top_left.x > -55
}
