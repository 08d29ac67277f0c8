// Where a flock would like to be.
import math { tau }
import shading { Vec2, direction }
import ./habits { Habits }
import ./marsh { Marsh }
import ./terrain

const tastings = 48

// Good grass draws the geese, and the memory of the walker puts them off.
fn appeal(at: Vec2, marsh: Marsh, habits: Habits) -> F32 {
  food = if terrain.keep_inside(at, 2) == at { marsh.food_at(at) } else { 0 }
  food - habits.unease_at(at)
}

// Tastes the grass all around a flock's rim.
pub fn toward_better(center: Vec2, radius: F32, marsh: Marsh, habits: Habits) -> Vec2 {
  var pull = Vec2.zero()
  for k in 0..tastings {
    way = direction(F32(k) / tastings * tau)
    pull += way * appeal(center + way * radius, marsh, habits)
  }

  pull / tastings
}
