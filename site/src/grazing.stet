// The grass, and what a bite takes from it. Other modules can only change a Sward or feed a Grazer
// through these methods, so the rules here hold whatever they do.
import ./calendar { Month }
import ./migration { thin_reserves }
import ./vigilance { Cover, Fear, Head }

// Grass is counted in whole units. The first `roots` of a patch are underground.
pub const roots = 200
pub const tallest_leaf = 1000

// Grass is tender between these two heights, and gets tougher from there on.
const stubble_leaf = 160
const tender_leaf = 450

// An ordinary bite takes this much of tender grass, and this much of the tallest.
pub const tender_bite = 32
const toughest_bite = 20

// A hungry goose takes this much more at each bite.
const hungry_extra = 12

pub type Grass = Int where roots <= it <= roots + tallest_leaf
pub type Leaf = Int where 0 <= it <= tallest_leaf

// Stubble is too short to fill the bill, and old stems are slow to tear.
pub fn bite_size(leaf: Leaf) -> Size {
  claim result <= leaf and result <= tender_bite
  claim if leaf >= 5 { result > 0 }

  if leaf < stubble_leaf { return leaf * tender_bite / stubble_leaf }
  if leaf <= tender_leaf { return tender_bite }
  tender_bite - (leaf - tender_leaf) * (tender_bite - toughest_bite) / (tallest_leaf - tender_leaf)
}

// However hungry a goose is, it can't take more than there is above the roots.
fn hungry_bite_size(leaf: Leaf) -> Size { min(bite_size(leaf) + hungry_extra, leaf) }

pub proof fn tender_regrowth_feeds_better_than_tall_grass(tender: Leaf, tall: Leaf) {
  claim if 160 <= tender <= 450 and tall >= 500 { bite_size(tender) > bite_size(tall) }
  claim if 160 <= tender <= 450 and tall >= 500 {
    hungry_bite_size(tender) > hungry_bite_size(tall)
  }
}

// `grown` is all the grass that there has ever been, and each unit of it is still standing or was
// grazed.
pub type Sward { pub readonly patches: List<Grass>, grown: Int, pub readonly grazed: Int = 0 }
  claim @patches.sum() + @grazed == @grown

// The patches begin as bare roots.
pub fn Sward.new(patch_count: u16) -> Sward {
  Sward { patches: List.filled(patch_count, roots), grown: Int(patch_count) * roots }
}

pub fn Sward.leaf(self, patch: Size) -> Leaf { @patches[patch] - roots }

pub fn Sward.grow(edit self, patch: Size, amount: Size) {
  claim @leaf(patch) == min(old @leaf(patch) + amount, tallest_leaf)
  claim differ_only_at(patch, self, old self) and @grazed == old @grazed

  growth = min(amount, tallest_leaf - @leaf(patch))
  @patches[patch] += growth
  @grown += growth
}

// No patch is taller than it was `before`, and between them they're `amount` shorter.
pub spec fn Sward.has_lost(self, amount: Int, before: Sward) -> Bool {
  @patches.sum() == before.patches.sum() - amount
    and @grazed == before.grazed + amount
    and @is_nowhere_taller_than(before)
}

pub spec fn Sward.is_nowhere_taller_than(self, other: Sward) -> Bool {
  @patches.size == other.patches.size
    and every patch, grass in @patches { grass <= other.patches[patch] }
}

// The part of a goose that eats. Only a bite can add to `eaten`, which is for its whole life, or to
// `reserves`, which are for this winter. Other modules can move its head but can't swap it for
// another.
pub type Grazer {
  pub readonly head: Head,
  pub readonly eaten: Int = 0,
  pub readonly reserves: Size = 0,
}

pub fn Grazer.new(head: Head) -> Grazer { Grazer { head } }

pub fn Grazer.tick(edit self, cover: Cover, graze_ticks: Size) { @head.tick(cover, graze_ticks) }
pub fn Grazer.look_up(edit self, cover: Cover) { @head.look_up(cover) }
pub fn Grazer.startle(edit self, cover: Cover, strength: Fear) { @head.startle(cover, strength) }

pub fn Grazer.burn_a_blade(edit self) { @reserves = max(@reserves - 1, 0) }
pub fn Grazer.begin_winter(edit self) { @reserves = 0 }

pub fn Grazer.is_hungry(self, month: Month) -> Bool {
  month == :march and @reserves < thin_reserves
}

pub spec fn Grazer.largest_bite(self, month: Month) -> Int {
  if month == :march and @reserves < 12_000 { 44 } else { 32 }
}

pub fn Grazer.bite(edit self, edit sward: Sward, patch: Size, month: Month) {
  require patch < sward.patches.size
  spec height = old sward.leaf(patch)
  spec extra = if month == :march and old @reserves < 12_000 { 12 } else { 0 }
  spec gain = if old @head.is_up() { 0 } else { min(bite_size(height) + extra, height) }
  claim @eaten == old @eaten + gain and @reserves == old @reserves + gain

  // Only a thin goose in March gets more than an ordinary bite, and no goose that eats gets less.
  claim if @eaten - old @eaten > bite_size(height) { month == :march and old @reserves < 12_000 }
  claim if not @head.is_up() { @eaten - old @eaten >= bite_size(height) }

  // A goose never eats with its neck raised at all, and can't lower it just to take a bite.
  claim if @head.lift > 0 or @head.watch_left > 0 {
    @eaten == old @eaten and identical(sward, old sward)
  }

  claim identical(@head, old @head)

  // The patch loses exactly what the goose gains, and keeps its roots.
  claim sward.patches[patch] == old sward.patches[patch] - gain
  claim sward.patches[patch] >= roots
  claim differ_only_at(patch, sward, old sward) and sward.grazed == old sward.grazed + gain

  if @head.is_up() { return }
  leaf = sward.leaf(patch)
  mouthful = if @is_hungry(month) { hungry_bite_size(leaf) } else { bite_size(leaf) }
  sward.patches[patch] -= mouthful
  sward.grazed += mouthful
  @eaten += mouthful
  @reserves += mouthful
}

spec fn differ_only_at(patch: Size, a: Sward, b: Sward) -> Bool {
  a.patches.size == b.patches.size
    and every other in 0..a.patches.size { other == patch or a.patches[other] == b.patches[other] }
}
