// What the viewer can tell about one goose through the telescope.
import ./calendar { Month, ticks_per_second }
import ./flock { Activity }
import ./goose { Goose }
import ./marsh { Marsh, patch_at }
import ./vigilance { Watch, watch_ticks }

// The bar for a goose's reserves ends here, though the reserves may go on.
const full_bar = 32_000

pub data Portrait {
  name: Text,
  doing: Text,
  is_flying: Bool,
  neighbors: Text,
  fright: Text,
  watch: Text,
  eaten: Text,
  reserves: Text,
  percent_full: F64,
}

// `activity` is what the goose's flock is doing.
pub fn Portrait.of(goose: Goose, activity: Activity, marsh: Marsh, month: Month) -> Portrait {
  (watch, fright) = (watch_of(goose), goose.grazer.head.last_fright)
  watch_seconds = F64(watch.ticks) / ticks_per_second
  opening = if watch.cover == goose.neighbors.cover { "Neighbors" } else { "Had neighbors" }
  Portrait {
    name: if goose.is_young { "Young goose {goose.number}" } else { "Goose {goose.number}" },
    doing: doing(goose, activity, marsh, month),
    is_flying: goose.footing == :airborne,
    neighbors: "{opening} on {watch.cover} of {vigilance.side_count} sides",
    fright: if fright.fear() == 0 {
      "No recent fright"
    } else {
      "Frightened {fright.age / ticks_per_second} s ago"
    },
    watch: "So it watches for {watch_seconds.to_fixed(1)} s",
    eaten: "{goose.grazer.eaten.with_commas()} blades eaten",
    reserves: "Reserves: {goose.grazer.reserves.with_noun("blade")}",
    percent_full: percent_of_bar(goose.grazer.reserves),
  }
}

pub fn percent_of_bar(reserves: Int) -> F64 { 100 * F64(min(reserves, full_bar)) / full_bar }

// The watch that a goose is keeping, or else the one that it would keep if it looked up now.
fn watch_of(goose: Goose) -> Watch {
  (head, cover) = (goose.grazer.head, goose.neighbors.cover)
  if head.is_up() {
    head.last_watch
  } else {
    Watch { cover, ticks: watch_ticks(cover, head.last_fright) }
  }
}

fn doing(goose: Goose, activity: Activity, marsh: Marsh, month: Month) -> Text {
  if goose.footing == :airborne { return "flying" }
  if goose.is_watching() { return "keeping watch" }
  if goose.is_pushing() { return "pushing inward" }
  if goose.is_afloat() { return "afloat" }
  patch = patch_at(goose.at)
  if not marsh.grassy.has(patch) { return "on the mud" }
  if activity != :grazing { return "waiting for the others" }
  if goose.grazer.is_hungry(month) { return "feeding hungrily" }
  if marsh.is_lawn(patch) { "cropping the lawn" } else { "tugging at tall grass" }
}
