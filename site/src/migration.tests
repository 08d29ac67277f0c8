import ./flock { flock_of }
import ./helpers { goose_with, numbers_from }

// The numbers of the grown geese and of the young that a flock comes back with. It left with these
// reserves, and was numbered from `first`.
fn numbers_back(first: Int, reserves: [Int]) -> (List<Int>, List<Int>) {
  var rng = random.new(1), next_number = 141
  geese = List.filled_by(reserves.size, k => goose_with(first + k, reserves[k]))
  var flock = flock_of(geese)
  flock.come_back(edit next_number, edit rng)
  (grown, young) =
    (flock.geese.filter(goose => not goose.is_young), flock.geese.filter(goose => goose.is_young))

  outlook = Outlook.of(geese)
  expect (outlook.returning, outlook.young) == (flock.geese.size, young.size)
  (grown.map(goose => goose.number), young.map(goose => goose.number))
}

test "a goose is fat from 20,000 and thin under 12,000, and five fat ones bring two young" {
  reserves = List.filled(5, 20_000) + [19_999, 12_000, 11_999] + List.filled(42, 15_000)
  expect Outlook.of(reserves.map(blades => goose_with(1, blades)))
    == Outlook { geese: 50, fat: 5, thin: 1, returning: 51, young: 2 }
  expect numbers_back(91, reserves) == (numbers_from(91, 97) + numbers_from(99, 140), [141, 142])
}

test "the best of the thin make up 30, the lower number first, and the young come on top" {
  reserves = List.filled(21, 21_000) + List.filled(68, 500) + [11_000]
  expect numbers_back(1, reserves) == (numbers_from(1, 29) + [90], numbers_from(141, 150))
}

test "the young only fill a flock to 120, and may take the places of the thin" {
  expect numbers_back(1, List.filled(120, 20_000)) == (numbers_from(1, 120), [])
  expect numbers_back(1, List.filled(117, 20_000) + [0, 0])
    == (numbers_from(1, 117), [141, 142, 143])
}

// The model picks the thin geese one at a time, and adds the young one at a time.
fn numbers_back_by_hand(reserves: [Int]) -> (List<Int>, List<Int>) {
  numbers = numbers_from(1, reserves.size)
  var grown = numbers.filter(number => reserves[number - 1] >= 12_000), young = List<Int>()
  while grown.size < 30 {
    var best = 0
    for number in numbers {
      if grown.has(number) { continue }
      if best == 0 or reserves[number - 1] > reserves[best - 1] { best = number }
    }

    grown.push(best)
  }

  var fat = reserves.count(blades => blades >= 20_000)
  while fat >= 2 and grown.size + young.size < 120 {
    young.push(141 + young.size)
    fat -= 2
  }

  (grown.sorted(), young)
}

test "whatever a flock left with, it comes back as the model says" (seed: u16) {
  var rng = random.new(seed)
  amounts = [0, 500, 11_998, 11_999, 12_000, 19_999, 20_000, 31_000]
  choices = List.filled_by(1 + rng.below(5), _ => amounts[rng.below(8)])
  reserves = List.filled_by(30 + rng.below(91), _ => choices[rng.below(choices.size)])
  expect numbers_back(1, reserves) == numbers_back_by_hand(reserves)
}
