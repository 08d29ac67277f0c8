// The figures that the page shows about the marsh as a whole.
import ./calendar { Month }
import ./census { Tally }
import ./marsh { Marsh, Patch }
import ./world { World }

// There's no `percent_lawn_near_walks` if no grass is near the viewer's usual walks.
pub data Notebook {
  winter: Int,
  month: Month,
  edge: Tally,
  middle: Tally,
  percent_lawn: Int,
  percent_lawn_near_walks: Int?,
  percent_lawn_elsewhere: Int,
  flushes: Int,
}

pub fn Notebook.of(world: World) -> Notebook {
  marsh = world.marsh
  near_walks = marsh.grassy.filter(patch => world.walks.is_usual(patch))
  elsewhere = marsh.grassy.filter(patch => not world.walks.is_usual(patch))
  Notebook {
    winter: world.date.winter,
    month: world.date.month,
    edge: world.census.edge,
    middle: world.census.middle,
    percent_lawn: percent_lawn(marsh, marsh.grassy),
    percent_lawn_near_walks: if near_walks.is_empty() {
      none
    } else {
      percent_lawn(marsh, near_walks)
    },
    percent_lawn_elsewhere: percent_lawn(marsh, elsewhere),
    flushes: world.flocks.sum(flock => flock.flushes),
  }
}

// Once the geese have left, the notebook stays open at the end of their winter.
pub fn Notebook.update(edit self, world: World) {
  if world.date.month.has_geese { self = Notebook.of(world) } else { @month = world.date.month }
}

fn percent_lawn(marsh: Marsh, patches: [Patch]) -> Int {
  100 * patches.count(patch => marsh.is_lawn(patch)) / max(patches.size, 1)
}
