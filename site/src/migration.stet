// Who comes back from the north, and with how many young. That depends on the reserves that they
// left with.
import random { Rng }
import shading { Vec2 }
import ./goose { Goose }
import ./sites { place_in_flock }

part proofs/migration

pub const fat_reserves = 20_000
pub const thin_reserves = 12_000

const smallest_flock = 30
const largest_flock = 120

fn is_fat(goose: Goose) -> Bool { goose.grazer.reserves >= fat_reserves }
fn is_thin(goose: Goose) -> Bool { goose.grazer.reserves < thin_reserves }

// What would become of some `geese` if they left now. `returning` includes the `young`.
pub data Outlook { geese: Int, fat: Int, thin: Int, returning: Int, young: Int }

// The geese are all of one flock.
pub fn Outlook.of(geese: [Goose]) -> Outlook {
  spec adults_back = max(geese.count(goose => goose.grazer.reserves >= 12_000), 30)
  claim result.geese == geese.size
  claim result.fat == geese.count(goose => goose.grazer.reserves >= 20_000)
  claim result.thin == geese.count(goose => goose.grazer.reserves < 12_000)
  claim if 30 <= geese.size <= 120 {
    result.young == min(result.fat / 2, 120 - adults_back)
      and result.returning == adults_back + result.young
  }

  (fat, thin) = (geese.count(is_fat), geese.count(is_thin))
  adults = max(geese.size - thin, min(geese.size, smallest_flock))
  young = min(fat / 2, largest_flock - adults)
  Outlook { geese: geese.size, fat, thin, returning: adults + young, young }
}

pub fn Outlook.plus(self, other: Outlook) -> Outlook {
  Outlook {
    geese: @geese + other.geese,
    fat: @fat + other.fat,
    thin: @thin + other.thin,
    returning: @returning + other.returning,
    young: @young + other.young,
  }
}

// Divides a flock into the geese that come back, and those that are gone for good.
pub fn settle(geese: [Goose]) -> (List<Goose>, List<Goose>) {
  claim is_permutation(result.0 + result.1, geese)
  claim result.0.size == Outlook.of(geese).returning - Outlook.of(geese).young

  // Only the thin are lost, and a thin goose only comes back to make up 30.
  claim every gone in result.1 { gone.grazer.reserves < 12_000 }
  claim every back in result.0 { back.grazer.reserves >= 12_000 or result.0.size <= 30 }

  // No goose is passed over for a thinner one, or in a tie for one with a higher number.
  claim every back in result.0 {
    every gone in result.1 {
      back.grazer.reserves > gone.grazer.reserves
        or (back.grazer.reserves == gone.grazer.reserves and back.number <= gone.number)
    }
  }

  outlook = Outlook.of(geese)
  adults = outlook.returning - outlook.young
  fattest_first = geese.sorted_by(goose => (-goose.grazer.reserves, goose.number))
  proof thin_come_last(fattest_first)
  prove fattest_first.count(is_thin) == outlook.thin
  (fattest_first[..adults].sorted_by(goose => goose.number), fattest_first[adults..])
}

// Whether the `geese` are those that were settled on from the ones that `left`, a year older and
// with no reserves, followed by just the young that were promised, numbered from `first_young`.
pub spec fn has_come_back(geese: [Goose], left: [Goose], first_young: Int) -> Bool {
  (back, outlook) = (settle(left).0, Outlook.of(left))
  geese.size == outlook.returning
    and back.size == outlook.returning - outlook.young
    and every place, goose in geese {
      if place < back.size {
        goose.is_back_as(back[place])
      } else {
        goose.is_newly_hatched(first_young + place - back.size)
      }
    }
}

// Gives next winter's flock, and the geese that are gone for good. The young take their numbers
// from `next_number`, and set out from around `center`.
pub fn come_back(
  left: [Goose],
  center: Vec2,
  edit next_number: Int,
  edit rng: Rng,
) -> (List<Goose>, List<Goose>) {
  proved require 30 <= left.size <= 120
  claim has_come_back(result.0, left, old next_number)
  claim result.0.sum(goose => goose.grazer.eaten) + result.1.sum(goose => goose.grazer.eaten)
    == left.sum(goose => goose.grazer.eaten)
  claim result.0.count(goose => goose.is_young) == Outlook.of(left).young
  claim every number: Int {
    is_new = old next_number <= number < next_number
    result.0.count(goose => goose.number == number)
      <= left.count(goose => goose.number == number) + if is_new { 1 } else { 0 }
  }

  claim next_number == old next_number + Outlook.of(left).young

  young = Outlook.of(left).young
  (back, gone) = settle(left)
  grown = back.map(goose => goose.for_next_winter())
  brood = hatch(young, next_number, center, edit rng)
  proof totals_carry_over(left, back, gone, grown)
  next_number += young
  (grown + brood, gone)
}

fn hatch(count: Size, first_number: Int, center: Vec2, edit rng: Rng) -> List<Goose> {
  claim result.size == count and result.count(goose => goose.is_young) == count
  claim result.sum(goose => goose.grazer.eaten) == 0
  claim every place, goose in result { goose.is_newly_hatched(first_number + place) }
  claim every number: Int {
    result.count(goose => goose.number == number)
      == if 0 <= number - first_number < count { 1 } else { 0 }
  }

  var brood = List<Goose>()
  for k in 0..count {
    invariant every number: Int {
      brood.count(goose => goose.number == number)
        == if 0 <= number - first_number < k { 1 } else { 0 }
    }

    goose = Goose.new(first_number + k, center + place_in_flock(k, count), edit rng)
    brood.push(Goose { ..goose, is_young: true })
  }

  brood
}
