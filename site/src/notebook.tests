import shading { Vec2, vec2 }
import ./calendar { ticks_per_second }
import ./flock { Flock }
import ./helpers { lay_route, roaming_places }
import ./report

// What the viewer does, and how many of the marsh's seconds after the page opened.
type Move = tap(second: Int, at: Vec2) | back_to_wall(second: Int)

const mid_marsh = vec2(55, 42)

fn make_moves(edit world: World, moves: [Move], tick: Int) {
  for move in moves {
    match move {
      :tap(second, at) if tick == second * ticks_per_second => world.walker.go_to(at)
      :back_to_wall(second) if tick == second * ticks_per_second => {
        lay_route(edit world.walker, [vec2(55, 85), vec2(105, 85), vec2(15, 85)])
      }
      else => {}
    }
  }
}

// Takes notes twice a second, as the page does, until they reach that winter's April.
fn april_notes(moves: [Move], winter: Int = 1, speed: Int = 1) -> Notebook {
  var world = World.opening(1), tick = 0
  var notes = Notebook.of(world)
  while notes.winter < winter or notes.month != :april {
    make_moves(edit world, moves, tick)
    world.step()
    tick += 1
    if tick % (30 * speed) == 0 { notes.update(world) }
  }

  notes
}

// The figures for the two parts of the marsh may each be a point out.
fn expect_lawn(notes: Notebook, whole: Int, near: Int, rest: Int) {
  expect notes.lawns.percent == whole
  expect notes.lawns.percent_near_walks is some(percent) and near - 1 <= percent <= near + 1
  expect rest - 1 <= notes.lawns.percent_elsewhere <= rest + 1
}

test "the sea wall is the usual walk of a viewer who touches nothing" {
  set_time_limit(2m)
  expect_lawn(april_notes([]), 35, 0, 39)
}

test "a short outing in March isn't a usual walk" {
  set_time_limit(2m)
  expect_lawn(april_notes([:tap(470, mid_marsh), :back_to_wall(490)]), 35, 0, 38)
}

test "a short outing in February isn't a usual walk" {
  set_time_limit(2m)
  expect_lawn(april_notes([:tap(350, mid_marsh), :back_to_wall(370)]), 34, 0, 37)
}

test "standing in one place for all of March makes it usual" {
  set_time_limit(2m)
  expect_lawn(april_notes([:tap(410, mid_marsh)]), 38, 47, 37)
}

test "standing in one place for all of October makes it usual" {
  set_time_limit(2m)
  expect_lawn(april_notes([:tap(0, mid_marsh), :back_to_wall(100)]), 32, 2, 38)
}

test "separate visits add up to a usual walk" {
  set_time_limit(2m)
  var moves = List<Move>()
  for second in [20, 200, 350, 440] {
    moves += [:tap(second, mid_marsh), :back_to_wall(second + 30)]
  }

  expect_lawn(april_notes(moves), 30, 6, 34)
}

test "one winter's usual walks don't count in the next" {
  set_time_limit(4m)
  expect_lawn(april_notes([:tap(0, mid_marsh), :back_to_wall(545)], winter: 2), 34, 0, 38)
}

fn roaming() -> List<Move> {
  List.filled_by(roaming_places.size, k => Move.tap(k * 42, roaming_places[k]))
}

test "a viewer who keeps moving on has no usual walks" {
  set_time_limit(2m)
  notes = april_notes(roaming())
  expect notes.lawns.percent == 35 and notes.lawns.percent_near_walks is none
}

// The walker goes on to the last place early, and has a minute there just before March ends.
fn roaming_but_for_the_last_minute() -> List<Move> {
  roaming()[..11] + [Move.tap(437, vec2(119, 9))]
}

test "a minute that's made up at the very end of March counts, even in a hurry" {
  set_time_limit(2m)
  notes = april_notes(roaming_but_for_the_last_minute(), speed: each(1, 5))
  expect notes.lawns.percent_near_walks is not none
}

fn reported(notes: Notebook) -> (Lawns, Int, Outlook) {
  (notes.lawns, notes.flushes, notes.outlook)
}

test "the report is of the last moment of March, whenever notes were taken before and after it" {
  set_time_limit(4m)
  moves = each(roaming_but_for_the_last_minute(), [Move.tap(425, mid_marsh)])
  var world = World.opening(1), notebooks = List<Notebook>()
  for tick in 0..505 * ticks_per_second {
    make_moves(edit world, moves, tick)
    world.step()
    if world.date.month == :march and world.date.seconds_left() < 20 {
      notebooks.push(Notebook.of(world))
    }

    if world.date.month != :april { continue }
    for earlier in notebooks {
      var notes = copy earlier
      notes.update(world)
      expect reported(notes) == reported(notebooks[notebooks.size - 1])
    }
  }
}

test "a viewer who touches nothing sees the lawns and the flocks grow over four winters" {
  set_time_limit(10m)
  second = april_notes([], winter: 2)
  expect second.lawns == Lawns { percent: 35, percent_near_walks: 0, percent_elsewhere: 38 }
  expect report.on_leaving(second.outlook) == "Of 165 geese, 2 left fat and 0 thin."
  expect report.on_returning(second.outlook) == "166 will be back in October, 1 of them young."

  third = april_notes([], winter: 3)
  expect third.lawns == Lawns { percent: 39, percent_near_walks: 0, percent_elsewhere: 43 }
  expect third.outlook is Outlook { geese: 166, fat: 36, returning: 183, young: 17, .. }

  fourth = april_notes([], winter: 4)
  expect fourth.lawns == Lawns { percent: 42, percent_near_walks: 0, percent_elsewhere: 47 }
  expect fourth.outlook is Outlook { geese: 183, fat: 15, returning: 188, young: 5, .. }
}

// Only being put to flight gives every goose a fright at the very end of a tick.
fn is_just_flushed(flock: Flock) -> Bool {
  flock.geese.all(goose => goose.grazer.head.last_fright.age == 0)
}

test "each report counts that winter's flights of both flocks, even in a hurry" {
  set_time_limit(6m)
  speed = each(1, 5)
  var world = World.opening(1), flights = [[0, 0], [0, 0]]
  var notes = Notebook.of(world)
  for tick in 1..1170 * ticks_per_second {
    if tick % 300 == 0 {
      world.walker.go_to(world.flocks[tick / 1800 % 2].destination())
    }

    world.step()
    edit this_winter = flights[world.date.winter - 1]
    for index, flock in world.flocks {
      if is_just_flushed(flock) { this_winter[index] += 1 }
    }

    if tick % (30 * speed) == 0 { notes.update(world) }
    if not notes.month.has_geese { expect notes.flushes == flights[notes.winter - 1].sum() }
  }

  expect notes.winter == 2 and notes.month == :summer
  expect flights.all(winter => winter.all(count => count > 0))
}
