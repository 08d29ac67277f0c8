// A flock, which grazes its way across the marsh toward the best grass.
import random { Rng }
import shading { Vec2, direction, smoothstep, sqrt, vec2 }
import ./goose { Company, Goose }
import ./habits { Habits }
import ./marsh { Marsh }
import ./neighbors { Sighting }
import ./sites
import ./vigilance { ticks_per_second }
import ./walker { Walker }

// Turning by this much each time spreads points evenly over a disc.
const golden_angle = 2.39996

// `heading` and `pace` say how the whole flock is walking.
pub type Flock {
  pub readonly geese: List<Goose>,
  heading: Vec2 = vec2(1, 0),
  pace: F32 = 0,
  ticks: Size = 0,
}

pub fn Flock.new(count: Size, center: Vec2, edit rng: Rng) -> Flock {
  Flock { geese: List.filled_by(count, k => Goose.new(center + place_in_flock(k), edit rng)) }
}

// Where a goose stands, from the middle of a flock that has just settled.
fn place_in_flock(index: Size) -> Vec2 { direction(F32(index) * golden_angle) * radius_of(index) }

fn radius_of(count: Size) -> F32 { sqrt(F32(count) + 0.5) * 1.5 }

pub fn Flock.radius(self) -> F32 { radius_of(@geese.size) }

pub fn Flock.center(self) -> Vec2 {
  var sum = Vec2.zero()
  for goose in @geese { sum += goose.at }
  sum / F32(@geese.size)
}

pub fn Flock.step(
  edit self,
  edit marsh: Marsh,
  habits: Habits,
  sightings: [Sighting],
  walker: Walker,
  edit rng: Rng,
) {
  @ticks += 1
  if @ticks % ticks_per_second == 0 { @steer(marsh, habits) }
  company = Company { center: @center(), radius: @radius(), drift: @heading * @pace }
  for edit goose in @geese {
    goose.keep_watch(sightings, walker, edit rng)
    goose.graze(edit marsh, company, edit rng)
  }
}

// A flock lingers in long grass, and hurries on from grass that it has cropped.
fn Flock.steer(edit self, marsh: Marsh, habits: Habits) {
  pull = sites.toward_better(@center(), @radius(), marsh, habits)
  @heading = (@heading + pull * 6).normalize_or_zero()
  @pace = 0.1 + smoothstep(520, 220, @leaf_underfoot(marsh)) * 1.5
}

fn Flock.leaf_underfoot(self, marsh: Marsh) -> F32 {
  F32(@geese.sum(goose => marsh.leaf_at(goose.at))) / F32(@geese.size)
}
