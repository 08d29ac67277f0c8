// Lays the sward's patches out over the ground, one to each square pace, and makes them grow.
import shading { Vec2, noise, smoothstep, vec2 }
import ./calendar { ticks_per_second }
import ./grazing { Leaf, Sward }
import ./terrain { depth, width }

pub const patch_count = width * depth

// Grass that's no taller than this counts as lawn.
const lawn_leaf = 550

pub type Patch = Int where 0 <= it < patch_count

pub type Marsh { pub sward: Sward, pub readonly grassy: List<Patch> }

// Past the marsh's edge, this is the nearest patch inside.
pub fn patch_at(at: Vec2) -> Patch {
  at.y.to_int_clamped(0, depth - 1) * width + at.x.to_int_clamped(0, width - 1)
}

pub fn center_of(patch: Patch) -> Vec2 { vec2(F32(patch % width), F32(patch / width)) + 0.5 }

// A new marsh is uneven, but it's rough all over. Only geese make lawns.
pub fn Marsh.new() -> Marsh {
  claim result.sward.grazed == 0

  var sward = Sward.new(patch_count), grassy = List<Patch>()
  for patch in 0..patch_count {
    at = center_of(patch)
    if not terrain.is_grassy(at) { continue }
    grassy.push(patch)
    sward.grow(
      patch,
      (690 + smoothstep(0.15, 0.7, noise(at * 0.055)) * 260).to_int_clamped(0, 1000),
    )
  }

  Marsh { sward, grassy }
}

pub fn Marsh.leaf_at(self, at: Vec2) -> Leaf { @sward.leaf(patch_at(at)) }

// How good the grazing looks here, from 0.0 to 1.0. Grass that's nearly down to stubble may still
// give one full bite, but it isn't worth walking to.
pub fn Marsh.food_at(self, at: Vec2) -> F32 {
  leaf = @leaf_at(at)
  F32(grazing.bite_size(leaf)) / grazing.tender_bite * smoothstep(100, 340, F32(leaf))
}

pub fn Marsh.is_lawn(self, patch: Patch) -> Bool { @sward.leaf(patch) <= lawn_leaf }

// Cropped grass sprouts quickly, but in winter it's slow to go rank, so a lawn outlasts a visit.
table growth_per_second(leaf: Leaf, is_summer: Bool) -> Size {
  0..=799   | true  => 16
  0..=279   | false => 2
  280..=799 | false => 1
  _         | _     => 0
}

// The patches take turns, so that each grows once a second and no tick has much to do.
pub fn Marsh.grow(edit self, tick: Size, is_summer: Bool = false) {
  claim (old @sward).is_nowhere_taller_than(@sward) and @sward.grazed == old @sward.grazed

  for index in tick % ticks_per_second..@grassy.size by ticks_per_second {
    patch = @grassy[index]
    @sward.grow(patch, growth_per_second(@sward.leaf(patch), is_summer))
  }
}

// The grass as it would be after that tick if there were no geese.
pub spec fn Marsh.left_to_grow(self, tick: Size, is_summer: Bool) -> Sward {
  var ungrazed = self
  ungrazed.grow(tick, is_summer: is_summer)
  ungrazed.sward
}
