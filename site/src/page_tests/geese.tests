// The page's picture of the geese.
import shading { vec2 }
import test_tabs { wait }
import ../app {
  color_of, color_on, colors_around, is_black, is_brown, is_pale, is_white, let_pass, open_marsh,
  tap, twin_at,
}
import ../goose { Goose }
import ../helpers { face_of, place_on, run_for }
import ../picture/goose_figure { GooseFigure, far_to_near, in_front_at }
import ../picture/view { View }
import ../world { World }

with test_tabs

// Its head is down, and it has lawn all around, so that the grass behind it can't pass for
// feathers.
fn is_cropping(goose: Goose, world: World) -> Bool {
  not goose.is_watching()
    and [-1.0, 0.0, 1.0].all(back => world.marsh.leaf_at(goose.at - vec2(0, F32(back))) < 450)
}

fn has_just_called(goose: Goose) -> Bool { goose.grazer.head.last_fright.age is 3..=18 }

test "geese are drawn where they stand, and only those that are watching have their necks up" {
  set_time_limit(12m)
  tab = open_marsh()
  let_pass(tab, 3s)
  geese = twin_at(3.4s).geese()
  watching = geese.filter(goose => goose.grazer.head.lift == 10)
  grazing = geese.filter(goose => not goose.is_watching())

  // In a flock, a few birds are partly hidden by others.
  expect geese.count(goose => is_white(color_on(tab, goose, vec2(-0.1, 0.52)))) > geese.size * 3 / 4
  expect watching.count(goose => is_black(color_on(tab, goose, vec2(0.53, 1.3))))
    > watching.size * 3 / 4
  expect grazing.count(goose => is_black(color_on(tab, goose, vec2(0.53, 1.3)))) < grazing.size / 4
}

test "by March the fat have bellies that hang low, and in October the young are brown" {
  set_time_limit(30m)
  tab = open_marsh()
  tab.click("Hurry the winter")
  let_pass(tab, 96s)
  fat = twin_at(480.4s).geese().filter(goose => goose.grazer.reserves >= 20_000)
  expect fat.count(goose => is_pale(color_on(tab, goose, vec2(-0.1, 0.3)))) > fat.size * 3 / 4

  let_pass(tab, 28s)
  world = twin_at(620.4s)
  geese = world.geese().filter(goose => is_cropping(goose, world))
  (young, grown) =
    (geese.filter(goose => goose.is_young), geese.filter(goose => not goose.is_young))
  expect grown.count(goose => is_pale(color_on(tab, goose, vec2(-0.1, 0.3)))) < grown.size / 4
  expect grown.count(goose => is_brown(color_on(tab, goose, vec2(-0.1, 0.92)))) < grown.size / 10
  expect young.count(goose => is_brown(color_on(tab, goose, vec2(-0.1, 0.92)))) > young.size / 2
}

// No blade of straw is as pale as `is_white` asks, or as dark as `is_black` does.
test "in tall grass, each young goose shows a white face and belly, a dark neck and a brown back" {
  set_time_limit(30m)
  tab = open_marsh()
  wait(600ms)
  tab.click("Hurry the winter")
  let_pass(tab, 119s)

  geese = twin_at(596s).geese()
  (figures, view) = (far_to_near(geese), View.of_marsh(vec2(960, 600), 60))
  var young_seen = 0
  for goose in geese {
    figure = GooseFigure.of(goose)
    (face, neck) = (face_of(figure), figure.pose.nape.mix(vec2(0.48, 0.76), 0.5))
    (belly, back) = (vec2(-0.1, 0.55), vec2(-0.1, 0.92))
    is_clear = [face, neck, belly, back].all(
      point => in_front_at(place_on(figure, point, view), figures, view)?.number == goose.number
    )

    if not is_clear { continue }

    is_young = goose.number > 140
    if is_young {
      young_seen += 1
      expect colors_around(tab, goose, face).any(is_white)
      expect colors_around(tab, goose, belly).any(is_white)
      expect colors_around(tab, goose, neck).any(is_black)
    }

    expect (colors_around(tab, goose, back).count(is_brown) >= 2) == is_young
  }

  expect geese.size == 165 and young_seen >= 20
}

test "a ring of light spreads from each goose that raises the alarm" {
  set_time_limit(12m)
  var world = twin_at(0.4s), frames = 0
  world.walker.go_to(vec2(62, 72))
  while world.flocks[0].geese.count(has_just_called) < 10 {
    run_for(edit world, 200ms)
    frames += 1
  }

  tab = open_marsh()
  tap(tab, vec2(62, 72))
  let_pass(tab, 200ms * frames)
  callers = world.flocks[0].geese.filter(has_just_called)
  ringed = callers.count(goose => {
    radius = 0.21 + F32(goose.grazer.head.last_fright.age) * 0.0218
    color_of(tab, goose.at, altitude: -radius).r > 150
  })

  // Some rings are hidden by the geese in front.
  expect ringed >= callers.size / 2
}

test "a flock that's put to flight is drawn in the air" {
  set_time_limit(12m)
  tab = open_marsh()
  tap(tab, vec2(52, 42))
  let_pass(tab, 9s)

  var world = twin_at(0.4s)
  world.walker.go_to(vec2(52, 42))
  run_for(edit world, 9s)
  fliers = world.geese().filter(goose => goose.altitude > 4)[..20]
  expect fliers.count(goose => is_black(color_on(tab, goose, vec2(0.6, 0.76)))) >= 15
}
