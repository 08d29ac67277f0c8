// Who comes back from the north, which depends on the reserves that they left with.
import ./goose { Goose }

pub const fat_reserves = 20_000
pub const thin_reserves = 12_000

const smallest_flock = 30
const largest_flock = 120

fn is_fat(goose: Goose) -> Bool { goose.grazer.reserves >= fat_reserves }
fn is_thin(goose: Goose) -> Bool { goose.grazer.reserves < thin_reserves }

// What would become of some `geese` if they left now. `returning` includes the `young`.
pub data Outlook { geese: Int, fat: Int, thin: Int, returning: Int, young: Int }

// The geese are all of one flock.
pub fn Outlook.of(geese: [Goose]) -> Outlook {
  (fat, thin) = (geese.count(is_fat), geese.count(is_thin))
  adults = max(geese.size - thin, min(geese.size, smallest_flock))
  young = min(fat / 2, largest_flock - adults)
  Outlook { geese: geese.size, fat, thin, returning: adults + young, young }
}

pub fn Outlook.plus(self, other: Outlook) -> Outlook {
  Outlook {
    geese: @geese + other.geese,
    fat: @fat + other.fat,
    thin: @thin + other.thin,
    returning: @returning + other.returning,
    young: @young + other.young,
  }
}

// Divides a flock into the geese that come back, and those that are gone for good.
pub fn settle(geese: [Goose]) -> (List<Goose>, List<Goose>) {
  outlook = Outlook.of(geese)
  adults = outlook.returning - outlook.young
  fattest_first = geese.sorted_by(goose => (-goose.grazer.reserves, goose.number))
  (fattest_first[..adults].sorted_by(goose => goose.number), fattest_first[adults..])
}
