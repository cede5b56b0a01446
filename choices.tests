import ./samples { bulge, perfect_ring, tower_of, warp }
import ./shape
import ./tower { Ring }

fn offsets(lower: Ring, upper: Ring) -> List<Int> {
  tower = tower_of([lower, upper])
  shapes = tower.rings.map(ring => shape.fit(ring, :ring(0), shape.directions(12)))
  for_joint(tower, shapes, 0).map(joint => joint.offset)
}

fn oval(size: Int) -> Ring {
  var ring = perfect_ring(12)
  bulge(edit ring.bottom, 2, size, 0)
  bulge(edit ring.top, 2, size, 0)
  ring
}

test "only offsets that pass are offered, with the closest fits first" {
  expect offsets(oval(1500), oval(1500)) == [0, 6, 1, 5, 7, 11]
}

test "the best fit isn't offered if it brings the seams together" {
  seamed = Ring { ..oval(3000), seams: [0] }
  expect offsets(seamed, seamed) == [6]
}

test "seams stay apart even if that fails the joint" {
  seamed = Ring { ..oval(3000), seams: [0, 180_000] }
  expect offsets(seamed, seamed) == [1, 5, 7, 11]
}

test "a joint whose step can't pass still has its gap kept in tolerance" {
  var lower = oval(9000), upper = oval(0)
  warp(edit lower.top, 2, 3000, 90)
  warp(edit upper.bottom, 2, 3000, 0)
  expect offsets(lower, upper) == [3, 9]
}

test "a step and a gap that must both fail are traded by the micrometer, not by their shares" {
  // The ovals are closest at offsets 0 and 6, and the saddles at 3 and 9.
  (saddle, best) = each((400, [0, 6]), (600, [3, 9]))
  var lower = oval(9000), upper = oval(1000)
  warp(edit lower.top, 2, 3000, 90)
  warp(edit upper.bottom, 2, saddle, 0)
  expect offsets(lower, upper) == best
}

test "seams that can't be kept apart are refused" {
  crowded = Ring { ..oval(0), seams: List.filled_by(8, plate => i32(45_000 * plate)) }
  expect offsets(crowded, crowded) fails :seams_clash(0)
}

test "where the steps are all alike, the smallest gaps come first" {
  var saddle = oval(0)
  warp(edit saddle.bottom, 2, 700, 0)
  warp(edit saddle.top, 2, 700, 90)
  expect offsets(saddle, saddle) == [3, 9, 2, 4, 8, 10]
}
