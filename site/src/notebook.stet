// The figures that the page shows about the marsh as a whole.
import ./calendar { Month }
import ./census { Tally }
import ./lawns { Lawns }
import ./world { World }

pub data Notebook {
  winter: Int,
  month: Month,
  edge: Tally,
  middle: Tally,
  lawns: Lawns,
  flushes: Int,
}

pub fn Notebook.of(world: World) -> Notebook {
  Notebook {
    winter: world.date.winter,
    month: world.date.month,
    edge: world.census.edge,
    middle: world.census.middle,
    lawns: Lawns.of(world.marsh, world.walks),
    flushes: world.flocks.sum(flock => flock.flushes),
  }
}

// Once the geese have left, the notebook stays open at the end of their winter. Its last note may
// be from a little before that, so it takes the lawns from the world.
pub fn Notebook.update(edit self, world: World) {
  if world.date.month.has_geese {
    self = Notebook.of(world)
  } else {
    @month = world.date.month
    @lawns = world.lawns_left else panic("March never ended")
  }
}
