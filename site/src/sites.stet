// Where a flock would like to be. Nothing here knows what a lawn is. The geese go where the bites
// are best, and that's where they've mown before.
import math { tau }
import shading { Vec2, direction, smoothstep, sqrt, vec2 }
import ./habits { Habits }
import ./marsh { Marsh }
import ./terrain

const tastings = 48
const site_spacing = 4

// Turning by this much each time spreads points evenly over a disc.
const golden_angle = 2.39996

// One of `count` points that fill a disc whose radius is 1.0.
fn point_in_disc(index: Size, count: Size) -> Vec2 {
  direction(F32(index) * golden_angle) * sqrt((F32(index) + 0.5) / F32(count))
}

// How far a flock of `count` geese spreads, and where one of them stands from its middle.
pub fn radius_of(count: Size) -> F32 { sqrt(F32(count)) * 1.5 }

pub fn place_in_flock(index: Size, count: Size) -> Vec2 {
  point_in_disc(index, count) * radius_of(count)
}

// Good grass draws the geese, and the memory of the walker puts them off.
fn appeal(at: Vec2, marsh: Marsh, habits: Habits) -> F32 {
  food = if terrain.keep_inside(at, 2) == at { marsh.food_at(at) } else { 0 }
  food - habits.unease_at(at)
}

// The ground that a flock covers.
pub data Site { center: Vec2, radius: F32 }

pub fn Site.appeal(self, marsh: Marsh, habits: Habits) -> F32 {
  var sum: F32 = 0
  for k in 0..tastings {
    sum += appeal(@center + point_in_disc(k, tastings) * @radius, marsh, habits)
  }

  sum / tastings
}

// Tastes the grass all around the rim.
pub fn Site.toward_better(self, marsh: Marsh, habits: Habits) -> Vec2 {
  var pull = Vec2.zero()
  for k in 0..tastings {
    way = direction(F32(k) / tastings * tau)
    pull += way * appeal(@center + way * @radius, marsh, habits)
  }

  pull / tastings
}

// The most appealing site that's well clear of the places to `avoid`.
pub fn best(radius: F32, avoid: [Vec2], marsh: Marsh, habits: Habits) -> Site {
  var choices = List<Site>()
  for y in 12..=terrain.depth - 12 by site_spacing {
    for x in 12..=terrain.width - 12 by site_spacing {
      choices.push(Site { center: vec2(F32(x), F32(y)), radius })
    }
  }

  choices.max_by(site => site.appeal(marsh, habits) - site.nearness_to(avoid))
    else panic("the marsh is too small for a flock")
}

fn Site.nearness_to(self, places: [Vec2]) -> F32 {
  var sum: F32 = 0
  for at in places {
    sum += smoothstep(@radius + 22, @radius, (at - @center).length())
  }

  sum
}
