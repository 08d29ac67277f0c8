// Which goose the telescope is trained on.
import ./goose { Goose }

// A stride takes the telescope to another part of the marsh. It's a prime.
const stride = 53

// The goose that has this number. If that one is gone, it's the one with the lowest.
pub fn goose_for(number: Int, geese: [Goose]) -> read Goose { geese[place_of(number, geese)] }

// The number of the goose that a click moves on to.
pub fn next_after(number: Int, geese: [Goose]) -> Int {
  // A stride that divides the count would come round before each goose had had its turn.
  step = if geese.size % stride == 0 { 1 } else { stride }
  geese[(place_of(number, geese) + step) % geese.size].number
}

fn place_of(number: Int, geese: [Goose]) -> Size {
  if geese.find_where(goose => goose.number == number) is some(place) { return place }
  var lowest = 0
  for place, goose in geese {
    if goose.number < geese[lowest].number { lowest = place }
  }

  lowest
}
