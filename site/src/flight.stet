// A flock's way through the air. The birds keep station on an unseen leader, who wheels around
// toward the goal.
import shading { Vec2, mix, smoothstep, vec2 }
import ./calendar { tick_seconds }

const cruising_speed = 17
const birds_per_skein = 15

pub type Flight { pub readonly goal: Vec2, leader: Vec2, heading: Vec2, seconds: F32 = 0 }

// Where one bird should be.
pub data Station { at: Vec2, altitude: F32 }

pub fn Flight.new(from: Vec2, heading: Vec2, goal: Vec2) -> Flight {
  Flight { goal, leader: from, heading: heading.normalize() else vec2(1, 0) }
}

fn Flight.distance_left(self) -> F32 { (@goal - @leader).length() }

pub fn Flight.has_arrived(self) -> Bool { @seconds > 1 and @distance_left() < 1 }

// The leader turns ever more sharply, so that it can't circle its goal for good.
pub fn Flight.step(edit self) {
  if @has_arrived() { return }
  @seconds += tick_seconds
  to_goal = (@goal - @leader).normalize_or_zero()
  is_behind = @heading.dot(to_goal) < 0
  side: F32 = if @heading.cross(to_goal) < 0 { -1 } else { 1 }
  turn = if is_behind { @heading.rotate(vec2(0, side)) } else { to_goal }
  @heading = (@heading + turn * (@seconds * 0.9 * tick_seconds)).normalize_or_zero()
  @leader += @heading
    * (min(cruising_speed, 5 + min(@seconds * 10, @distance_left())) * tick_seconds)
}

// With far to go, the birds string out into skeins. They bunch up again to land, each at `offset`
// from the goal.
pub fn Flight.station(self, index: Size, offset: Vec2) -> Station {
  (skein, rank) = (F32(index / birds_per_skein), F32(index % birds_per_skein - birds_per_skein / 2))
  in_skein = vec2(16 - skein * 6 - rank.abs() * 2.3, rank * 2 + (skein * 2.4).sin() * 7)
  order = smoothstep(14, 34, @distance_left()) * smoothstep(0.5, 2.5, @seconds)
  Station {
    at: @leader + offset.mix(in_skein.rotate(@heading), order),
    altitude: if @has_arrived() { 0 } else { mix(2.5, 9, smoothstep(0, 28, @distance_left())) },
  }
}
