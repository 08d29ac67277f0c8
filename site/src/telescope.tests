import random
import shading { Vec2 }

fn geese_numbered(numbers: [Int]) -> List<Goose> {
  var rng = random.new(1)
  numbers.map(number => Goose.new(number, Vec2.zero(), edit rng))
}

test "the telescope stays on its goose, or else moves to the lowest number in either flock" {
  geese = geese_numbered([141, 142, 167, 95, 99, 162])
  expect [142, 99, 1, 98, 166].map(number => goose_for(number, geese).number)
    == [142, 99, 95, 95, 95]
}

// Flocks of 106 and 53 make 159.
test "however many geese there are, clicking shows each of them before any comes round again" {
  for count in 60..=240 {
    numbers = List.filled_by(count, k => 3 * k + 2)
    geese = geese_numbered(numbers)
    var watched = 5, shown = List<Int>()
    for _ in 0..count {
      watched = next_after(watched, geese)
      shown.push(watched)
    }

    expect shown.sorted() == numbers
  }
}
