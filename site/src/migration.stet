// Who comes back from the north, which depends on the reserves that they left with.
import ./goose { Goose }

part proofs/migration

pub const fat_reserves = 20_000
pub const thin_reserves = 12_000

const smallest_flock = 30
const largest_flock = 120

fn is_fat(goose: Goose) -> Bool { goose.grazer.reserves >= fat_reserves }
fn is_thin(goose: Goose) -> Bool { goose.grazer.reserves < thin_reserves }

// What would become of some `geese` if they left now. `returning` includes the `young`.
pub data Outlook { geese: Int, fat: Int, thin: Int, returning: Int, young: Int }

// The geese are all of one flock.
pub fn Outlook.of(geese: [Goose]) -> Outlook {
  spec adults_back = max(geese.count(goose => goose.grazer.reserves >= 12_000), 30)
  claim result.geese == geese.size
  claim result.fat == geese.count(goose => goose.grazer.reserves >= 20_000)
  claim result.thin == geese.count(goose => goose.grazer.reserves < 12_000)
  claim if 30 <= geese.size <= 120 {
    result.young == min(result.fat / 2, 120 - adults_back)
      and result.returning == adults_back + result.young
  }

  (fat, thin) = (geese.count(is_fat), geese.count(is_thin))
  adults = max(geese.size - thin, min(geese.size, smallest_flock))
  young = min(fat / 2, largest_flock - adults)
  Outlook { geese: geese.size, fat, thin, returning: adults + young, young }
}

pub fn Outlook.plus(self, other: Outlook) -> Outlook {
  Outlook {
    geese: @geese + other.geese,
    fat: @fat + other.fat,
    thin: @thin + other.thin,
    returning: @returning + other.returning,
    young: @young + other.young,
  }
}

// Divides a flock into the geese that come back, and those that are gone for good.
pub fn settle(geese: [Goose]) -> (List<Goose>, List<Goose>) {
  claim is_permutation(result.0 + result.1, geese)
  claim result.0.size == Outlook.of(geese).returning - Outlook.of(geese).young

  // Only the thin are lost, and a thin goose only comes back to make up 30.
  claim every gone in result.1 { gone.grazer.reserves < 12_000 }
  claim every back in result.0 { back.grazer.reserves >= 12_000 or result.0.size <= 30 }

  // No goose is passed over for a thinner one, or in a tie for one with a higher number.
  claim every back in result.0 {
    every gone in result.1 {
      back.grazer.reserves > gone.grazer.reserves
        or (back.grazer.reserves == gone.grazer.reserves and back.number <= gone.number)
    }
  }

  outlook = Outlook.of(geese)
  adults = outlook.returning - outlook.young
  fattest_first = geese.sorted_by(goose => (-goose.grazer.reserves, goose.number))
  proof thin_come_last(fattest_first)
  prove fattest_first.count(is_thin) == outlook.thin
  (fattest_first[..adults].sorted_by(goose => goose.number), fattest_first[adults..])
}
