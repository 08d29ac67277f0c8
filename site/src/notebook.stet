// The figures that the page shows about the marsh as a whole.
import ./calendar { Month }
import ./census { Tally }
import ./lawns { Lawns }
import ./migration { Outlook }
import ./walker { Walker }
import ./world { World }

pub data Notebook {
  winter: Int,
  month: Month,
  edge: Tally,
  middle: Tally,
  lawns: Lawns,
  flushes: Int,
  outlook: Outlook,
}

pub fn Notebook.of(world: World) -> Notebook {
  Notebook {
    winter: world.date.winter,
    month: world.date.month,
    edge: world.census.edge,
    middle: world.census.middle,
    lawns: Lawns.of(world.marsh, world.walks),
    flushes: world.flocks.sum(flock => flock.flushes),
    outlook: world.outlook(),
  }
}

// Once the geese have left, the notebook stays open at the end of their winter. Its last note may
// be from a little before that, so it takes the lawns and the outlook from the world.
pub fn Notebook.update(edit self, world: World) {
  if world.date.month.has_geese {
    self = Notebook.of(world)
  } else {
    @month = world.date.month
    @lawns = world.lawns_left else panic("March never ended")
    @outlook = world.outlook()
  }
}

// From the last tick of March until the geese return, every note has that tick's lawns and outlook,
// and then they return as it promised. Each of the `ticks` says where the viewer has sent the
// walker, and whether the page takes a note.
pub fn report_is_of_the_end_of_march(
  take world: World,
  earlier: Notebook,
  ticks: [(Walker, Bool)],
) -> Bool {
  require world.date.is_last_tick_of_winter()
  claim result

  end_of_march = Lawns.of(world.marsh, world.walks)
  promised = world.outlook()
  var notes = copy earlier
  for passed, (walker, is_noted) in ticks {
    invariant if passed == 0 {
      identical(world, old world)
    } else {
      not world.date.month.has_geese
        and world.lawns_left == end_of_march
        and world.outlook() == promised
    }

    world.walker = walker
    world.step()
    if world.date.month == :october { return world.is_as_promised(promised) }
    if world.lawns_left is none { return false }
    if is_noted {
      notes.update(world)
      if notes.lawns != end_of_march or notes.outlook != promised or notes.month.has_geese {
        return false
      }
    }
  }

  true
}
