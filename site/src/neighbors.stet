// What one goose makes of the others around it.
import math { tau }
import shading { Vec2 }
import ./vigilance { Cover, Fear, side_count }

// A neighbor covers a side if it's this near.
const cover_range = 6.2

const calling_range = 4.6
const elbow_room = 3.1

// All that one goose can tell about another.
pub data Sighting { at: Vec2, call: Fear = 0 }

// `crowding` points away from the neighbors that are too close, and `call` is their loudest alarm.
pub data Neighbors { cover: Cover = 0, crowding: Vec2 = Vec2.zero(), call: Fear = 0 }

// How many sides of a place have a goose on them that's near, and isn't the one at that place.
pub spec fn cover_at(at: Vec2, sightings: [Sighting]) -> Int {
  range_list(0, side_count).count(side => has_neighbor_on(side, at, sightings))
}

spec fn has_neighbor_on(side: Int, at: Vec2, sightings: [Sighting]) -> Bool {
  any other in sightings {
    0 < (other.at - at).length_squared() < cover_range * cover_range
      and side_of(other.at - at) == side
  }
}

// The sightings may include the goose itself.
pub fn Neighbors.around(at: Vec2, sightings: [Sighting]) -> Neighbors {
  claim result.cover == cover_at(at, sightings)

  var is_covered = [false; side_count], crowding = Vec2.zero(), call: Fear = 0
  for seen, other in sightings {
    invariant every side in 0..side_count {
      is_covered[side] == has_neighbor_on(side, at, sightings[..seen])
    }

    offset = other.at - at
    if not (0 < offset.length_squared() < cover_range * cover_range) { continue }
    distance = offset.length()
    is_covered[side_of(offset)] = true
    crowding -= offset / distance * max(1 - distance / elbow_room, 0)
    if distance < calling_range { call = max(call, other.call) }
  }

  Neighbors { cover: is_covered.count(side => side), crowding, call }
}

fn side_of(offset: Vec2) -> Int {
  turns = offset.y.atan2(offset.x) / tau
  (turns * side_count).round().to_int_clamped(-side_count, side_count).floor_mod(side_count)
}
