import ../goose { Goose }
import ../helpers { crowds_of_a_year, face_of, goose_with, noon, place_on, views }

fn is_painted(goose: GooseFigure, place: Vec2, view: View) -> Bool {
  goose.color_at(place, view, noon).a > 0.5
}

// How high the back is there. It's found by coming down on it, as if the wings were folded.
fn height_of_back(goose: GooseFigure, forward: F32, view: View) -> F32 {
  (folded, sharp) = (GooseFigure { ..goose, altitude: 0 }, View { ..view, pixel: 0.01 })
  var up: F32 = 1.6
  while up > 0 and not is_painted(folded, place_on(folded, vec2(forward, up), sharp), sharp) {
    up -= 0.01
  }

  up
}

fn expect_tip_on_back(tip: Vec2, goose: GooseFigure, view: View) {
  from_feet = (tip - place_on(goose, Vec2.zero(), view)) * vec2(goose.facing, -1) / goose.size()
  expect -1 < from_feet.x < 0.2
  expect -0.12 < from_feet.y - height_of_back(goose, from_feet.x, view) < 0.02
}

fn expect_face_clear(tip: Vec2, goose: GooseFigure, view: View) {
  for way in [vec2(0, 0), vec2(1, 0), vec2(-1, 0), vec2(0, 1), vec2(0, -1)] {
    expect pin_at(place_on(goose, face_of(goose, aside: way * 0.15), view), tip, view).a < 0.25
  }
}

// Whether some stretch of the back, behind the shoulders, has none of these others near it.
fn shows_its_back(goose: GooseFigure, in_front: [GooseFigure], view: View) -> Bool {
  [-0.45, -0.6, -0.75].any(forward => {
    place = place_on(goose, vec2(F32(forward), height_of_back(goose, F32(forward), view)), view)
    in_front.all(other => other.color_at(place, View { ..view, pixel: 0.25 }, noon).a == 0)
  })
}

test "all year, the pin is on the back of its own goose, where that shows, and clear of its face" {
  set_time_limit(5m)
  for turn, crowd in crowds_of_a_year() {
    (marsh, geese) = (views[turn % views.size], goose_figure.far_to_near(crowd))
    for depth, goose in geese {
      for view in [marsh, marsh.close_up(marsh.project(goose.at), 336)] {
        (tip, in_front) = (pin_tip(goose.number, geese, view), geese[depth + 1..])
        expect_tip_on_back(tip, goose, view)
        expect_face_clear(tip, goose, view)
        if in_front.any(other => is_painted(other, tip, view)) {
          expect not shows_its_back(goose, in_front, view)
        }
      }
    }
  }
}

type Stance = standing | pushing | afloat | flying(tenths_of_a_pace: u8)

test "in any pose, young or grown, thin or fat, the pin is on a goose's back and not its face" (
  stance: Stance,
  ticks_into_watch: u8,
  clock: u8,
  stride: u8,
  is_young: Bool,
  faces_left: Bool,
) {
  for reserves in [0, 16_000, 26_000] {
    var goose = Goose { ..goose_with(1, reserves), is_young, clock, stride: F32(stride) }
    goose.facing = if faces_left { -1 } else { 1 }
    match stance {
      :standing => {}
      :pushing => goose.push_left = 100
      :afloat => goose.at = vec2(60, -8)
      :flying(tenths) => (goose.footing, goose.altitude) = (:airborne, F32(tenths) / 10)
    }

    // The neck rises, stays up for half a second, and falls.
    goose.grazer.look_up(8)
    for _ in 0..ticks_into_watch % 60 { goose.grazer.tick(8, 100) }
    figure = GooseFigure.of(goose)
    for marsh in views {
      for view in [marsh, marsh.close_up(marsh.project(goose.at), 336)] {
        expect_tip_on_back(pin_tip(1, [figure], view), figure, view)
        expect_face_clear(pin_tip(1, [figure], view), figure, view)
      }
    }
  }
}
