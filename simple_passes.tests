// Plans for towers in which a few rings are out of square, and the rest are perfect or nearly so.

import ./ringfit { plan }
import ./samples { warp, welded_tower }

test "three rings that cancel with a half turn are passed, among perfect or nearly perfect ones" {
  var tower = welded_tower(List.filled(19, none))
  for (at, rise) in [(3, 2000), (10, 1000), (12, 3000)] {
    warp(edit tower.rings[at].bottom, 1, rise, 0)
  }

  slight = each(0, 20)
  for at in 0..20 { warp(edit tower.rings[at].top, 1, slight, at * at % 12 * 30) }
  expect plan(tower).verdict == :passes
}
