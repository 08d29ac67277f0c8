// Which goose the telescope follows, and whether it can be seen.
import shading { Vec2, vec2 }
import ./goose { Goose }
import ./picture/goose_figure { far_to_near, in_front_at }
import ./picture/view { View }

// A stride takes the telescope to another part of the marsh. It's a prime.
const stride = 53

// A goose that's this far beyond the marsh's left end, on its way to the north, is out of sight.
const limit_of_sight_x = -20

pub fn is_in_sight(goose: Goose) -> Bool { goose.at.x > limit_of_sight_x }

// The goose that has this number. If that one is gone, it's the one with the lowest.
pub fn goose_for(number: Int, geese: [Goose]) -> read Goose { geese[place_of(number, geese)] }

// The number of the goose that a click moves on to.
pub fn next_after(number: Int, geese: [Goose]) -> Int {
  // A stride that divides the count would come round before each goose had had its turn.
  step = if geese.size % stride == 0 { 1 } else { stride }
  geese[(place_of(number, geese) + step) % geese.size].number
}

// The number of the goose that's chosen by pointing at this place in the picture. One that's in
// the air can't be chosen, and nor can what it hides.
pub fn pointed_at(place: Vec2, geese: [Goose], view: View) -> Int? {
  figures = far_to_near(geese)
  seen = in_front_at(place, figures, view) else return nearest_to(view.ground_at(place), geese)
  if seen.is_in_the_air() { none } else { seen.number }
}

// A near miss counts. A goose's body is drawn over the ground a little way behind its feet.
fn nearest_to(at: Vec2, geese: [Goose]) -> Int? {
  var nearest: F32 = 2, number: Int? = none
  for goose in geese {
    distance = (goose.at - vec2(0, 1.4) - at).length()
    if distance < nearest and goose.altitude == 0 { (nearest, number) = (distance, goose.number) }
  }

  number
}

fn place_of(number: Int, geese: [Goose]) -> Size {
  if geese.find_where(goose => goose.number == number) is some(place) { return place }
  var lowest = 0
  for place, goose in geese {
    if goose.number < geese[lowest].number { lowest = place }
  }

  lowest
}
