// These tests open the page on a GPU, and look at what it draws.
import shading { Vec2 }
import test_tabs { BrowserTab, TestColor, css, open_blank_tab, open_tab, wait }

with test_tabs

fn open_marsh() -> BrowserTab {
  tab = open_blank_tab()
  tab.add_gpu()
  tab.resize(960, 600)
  tab.set_frame_rate(5)
  tab.visit("/")
  wait(400ms)
  tab
}

// Where a place on the ground is in a window of 960 by 600. It's worked out by hand, so that a
// mistake in the page's own camera shows up.
fn on_screen(at: Vec2, altitude: F32 = 0) -> (F64, F64) {
  (F64(at.x * 8), F64(600 - (93 - at.y) * 4.278 - altitude * 8))
}

fn color_of(tab: BrowserTab, at: Vec2, altitude: F32 = 0) -> TestColor {
  (x, y) = on_screen(at, altitude: altitude)
  tab.color_at(css("#marsh"), x, y)
}

fn is_blue(color: TestColor) -> Bool { color.b > color.r + 15 and color.b > 100 }
fn is_tawny(color: TestColor) -> Bool { color.r >= color.g and color.g > color.b + 15 }

test "the first screen has sky, sea, a pool and rough grass" {
  set_time_limit(3m)
  tab = open_marsh()
  expect is_blue(color_of(tab, vec2(60, -15), altitude: 16))
  expect is_blue(color_of(tab, vec2(60, -4)))
  expect is_blue(color_of(tab, vec2(66, 61)))
  expect is_tawny(color_of(tab, vec2(30, 76)))
}

// How much the brightness jumps from one pixel to the next, on average, along a short line.
fn grain_at(tab: BrowserTab, at: Vec2) -> Int {
  greens = List.filled_by(13, k => color_of(tab, at + vec2(F32(k) / 8, 0)).g)
  List.filled_by(12, k => (greens[k + 1] - greens[k]).abs()).sum() / 12
}

test "rough grass is drawn as separate blades" {
  set_time_limit(3m)
  expect grain_at(open_marsh(), vec2(30, 76)) > 5
}

test "a browser with no GPU is told so" {
  expect open_tab("/").is_visible("This page needs WebGPU.")
}
