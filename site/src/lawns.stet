// How much of the marsh is lawn: in all, near the viewer's usual walks, and elsewhere.
import ./marsh { Marsh, Patch }
import ./walks { Walks }

// There's no `percent_near_walks` if no grass is near the viewer's usual walks.
pub data Lawns { percent: Int, percent_near_walks: Int?, percent_elsewhere: Int }

pub fn Lawns.of(marsh: Marsh, walks: Walks) -> Lawns {
  claim (result.percent_near_walks is none)
    == every patch in marsh.grassy { not walks.is_usual(patch) }
  claim is_percent_lawn(result.percent, marsh, marsh.grassy)
  claim if result.percent_near_walks is some(percent) {
    is_percent_lawn(percent, marsh, marsh.grassy.filter(patch => walks.is_usual(patch)))
  }

  claim is_percent_lawn(
    result.percent_elsewhere,
    marsh,
    marsh.grassy.filter(patch => not walks.is_usual(patch)),
  )

  near = marsh.grassy.filter(patch => walks.is_usual(patch))
  elsewhere = marsh.grassy.filter(patch => not walks.is_usual(patch))
  Lawns {
    percent: percent_lawn(marsh, marsh.grassy),
    percent_near_walks: if near.is_empty() { none } else { percent_lawn(marsh, near) },
    percent_elsewhere: percent_lawn(marsh, elsewhere),
  }
}

fn percent_lawn(marsh: Marsh, patches: [Patch]) -> Int {
  100 * patches.count(patch => marsh.is_lawn(patch)) / max(patches.size, 1)
}

// A share is rounded down, and a share of no ground is 0.
spec fn is_percent_lawn(percent: Int, marsh: Marsh, patches: [Patch]) -> Bool {
  if patches.is_empty() { return percent == 0 }
  mown = patches.count(patch => marsh.is_lawn(patch))
  0 <= percent <= 100 and percent * patches.size <= 100 * mown < (percent + 1) * patches.size
}
