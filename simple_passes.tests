// Plans for towers in which a few rings are out of square, and the rest are perfect or nearly so.

import random { Rng }
import ./ringfit { plan }
import ./samples { plain_tower, warp, welded_tower }
import ./tower { Tower }

test "three rings that cancel with a half turn are passed, among perfect or nearly perfect ones" {
  var tower = plain_tower(20)
  for (at, rise) in [(3, 2000), (10, 1000), (12, 3000)] {
    warp(edit tower.rings[at].bottom, 1, rise, 0)
  }

  slight = each(0, 20)
  for at in 0..20 { warp(edit tower.rings[at].top, 1, slight, at * at % 12 * 30) }
  expect plan(tower).verdict == :passes
}

// Cuts from two to five rings out of square, so that they about cancel with each ring turned by its
// angle, in degrees. The lowest of them is cut to offset the others.
fn cut_to_cancel(edit tower: Tower, angles: [Int], edit rng: Rng) {
  count = tower.rings.size
  lowest = rng.below(count / 2)

  // Rings that all lean the same way are the hardest, since hardly any other turning cancels them.
  spread = if rng.below(2) == 0 { 1 } else { 360 }
  var x = 0.0, y = 0.0
  for _ in 0..1 + rng.below(4) {
    at = lowest + 1 + rng.below(count - lowest - 1)
    (rise, toward) = (500 + rng.below(2500), rng.below(spread))
    warp(edit tower.rings[at].bottom, 1, rise, toward - angles[at])
    x -= F64(rise * (count - at)) * F64(toward).to_radians().cos()
    y -= F64(rise * (count - at)) * F64(toward).to_radians().sin()
  }

  rise = whole(x.hypot(y) / F64(count - lowest))
  warp(edit tower.rings[lowest].bottom, 1, rise, whole(y.atan2(x).to_degrees()) - angles[lowest])
}

fn whole(number: F64) -> Int { number.round().to_int() else panic("it's small") }

test "a tower that's built around a turning with half a millimeter to spare passes" (seed: u32) {
  var rng = random.new(seed)
  (count, marks) = (6 + rng.below(25), [8, 9, 12, 12, 24][rng.below(5)])
  var tower = Tower { ..samples.perfect_tower(count, marks), door: rng.below(count) }
  var turns = List<Int>()
  for _ in 0..count { turns.push(rng.below(marks)) }
  angles = turns.map(turn => turn * 360 / marks)
  cut_to_cancel(edit tower, angles, edit rng)

  (slight, has_seams) = ([0, 5, 20, 50][rng.below(4)], rng.below(2) == 0)
  for at, angle in angles {
    warp(edit tower.rings[at].top, 1, slight, rng.below(360))
    seam = at % 2 * 180 + rng.below(150) - angle
    if has_seams { tower.rings[at].seams = [i32(seam.floor_mod(360) * 1000)] }
  }

  offsets = List.filled_by(count - 1, at => some((turns[at + 1] - turns[at]).floor_mod(marks)))
  known = plan(Tower { ..tower, welds: offsets }).lean
  tower.drawing.lean = i32(known.predicted + known.uncertainty + 500)

  // Some joints may already be welded or tacked as that turning has them.
  held_percent = 30 * rng.below(3)
  for offset in offsets {
    (is_held, is_welded) = (rng.below(100) < held_percent, rng.below(2) == 0)
    tower.welds.push(if is_held and is_welded { offset } else { none })
    tower.tacks.push(if is_held and not is_welded { offset } else { none })
  }

  expect plan(tower).verdict == :passes
}

test "a tall tower whose upper joints are all welded is passed by turning its lowest" {
  var tower = welded_tower(List.filled_by(34, at => if at >= 8 { some(0) } else { none }))
  for at in 0..35 { warp(edit tower.rings[at].top, 1, 2000, at * at % 12 * 30) }
  tower.drawing.lean = 10_000
  expect plan(tower).verdict == :passes
}
