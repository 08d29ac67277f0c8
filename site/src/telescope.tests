import random
import ./helpers { crowds_of_a_year, noon, views }
import ./picture/goose_figure

fn geese_numbered(numbers: [Int]) -> List<Goose> {
  var rng = random.new(1)
  numbers.map(number => Goose.new(number, Vec2.zero(), edit rng))
}

test "the telescope stays on its goose, or else moves to the lowest number in either flock" {
  geese = geese_numbered([141, 142, 167, 95, 99, 162])
  expect [142, 99, 1, 98, 166].map(number => goose_for(number, geese).number)
    == [142, 99, 95, 95, 95]
}

// Flocks of 106 and 53 make 159.
test "however many geese there are, clicking shows each of them before any comes round again" {
  for count in 60..=240 {
    numbers = List.filled_by(count, k => 3 * k + 2)
    geese = geese_numbered(numbers)
    var followed = 5, shown = List<Int>()
    for _ in 0..count {
      followed = next_after(followed, geese)
      shown.push(followed)
    }

    expect shown.sorted() == numbers
  }
}

// A near miss chooses the nearest goose that's down, if its body is within two paces on the ground.
fn near_miss(at: Vec2, geese: [Goose]) -> Int? {
  geese
    .filter(goose => goose.altitude == 0)
    .map(goose => (goose.number, (goose.at - vec2(0, 1.4) - at).length()))
    .filter(((_, distance)) => distance < 2)
    .min_by(((_, distance)) => distance)
    .map(((number, _)) => number)
}

test "all year, pointing chooses the goose that was painted last there, unless it's in the air" {
  set_time_limit(5m)
  var rng = random.new(1), kinds = Set<Text>()
  for turn, geese in crowds_of_a_year() {
    (view, figures) = (views[turn % views.size], goose_figure.far_to_near(geese))
    for goose in geese {
      for _ in 0..4 {
        offset = vec2(F32(rng.float()) * 4 - 2, F32(rng.float()) * -3.5 + 1)
        place = view.project(goose.at, altitude: goose.altitude) + offset
        chosen = pointed_at(place, geese, view)
        painted = figures.filter(figure => figure.color_at(place, view, noon).a > 0.1)
        if painted.last() is some(front) {
          // On an outline, either will do.
          if front.color_at(place, view, noon).a < 0.9 { continue }
          is_flying = goose_for(front.number, geese).altitude > 0
          expect chosen == if is_flying { none } else { some(front.number) }
          kinds.add("{is_flying} {painted.size > 1}")
        } else {
          expect chosen == near_miss(view.ground_at(place), geese)
          kinds.add("missed {chosen is none}")
        }
      }
    }
  }

  // Those are geese down and flying, alone and overlapping, and misses near and far.
  expect kinds.size == 6
}
