// Rings and towers for the tests to share.

import math { tau }
import random { Rng }
import ./tower { AxisShift, Drawing, JointTolerance, Part, Reading, Ring, Tower, Uncertainty }

pub const radius = 2_000_000
pub const ring_height = 3_000_000

// A flawless ring with no seams, which is measured exactly. Its bottom rim is at `level`.
pub fn cone(marks: Size, bottom_radius: Int, top_radius: Int, height: Int, level: Int = 0) -> Ring {
  Ring {
    bottom: List.filled(marks, Reading { radius: i32(bottom_radius), height: i32(level) }),
    top: List.filled(marks, Reading { radius: i32(top_radius), height: i32(level + height) }),
    seams: [],
    uncertainty: Uncertainty { radius: 0, height: 0 },
  }
}

// It's 4 m across and 3 m tall.
pub fn perfect_ring(marks: Size) -> Ring { cone(marks, radius, radius, ring_height) }

// A wave that has `lobes` peaks around the rim, with the first at the angle `peak`, in degrees.
fn wave(mark: Int, marks: Int, lobes: Int, size: Int, peak: Int) -> i32 {
  angle = F64(lobes) * tau * (F64(mark) / F64(marks) - F64(peak) / 360.0)
  i32((F64(size) * angle.cos()).round().to_int() else panic("a wave is small"))
}

// One lobe moves a rim sideways, and two make it oval.
pub fn bulge(edit rim: [Reading], lobes: Int, size: Int, peak: Int) {
  for mark in 0..rim.size { rim[mark].radius += wave(mark, rim.size, lobes, size, peak) }
}

// One lobe cuts a rim out of square, and two make it a saddle.
pub fn warp(edit rim: [Reading], lobes: Int, size: Int, peak: Int) {
  for mark in 0..rim.size { rim[mark].height += wave(mark, rim.size, lobes, size, peak) }
}

// A tower with no door, which allows 2 mm at each joint and 10 mm of lean.
pub fn tower_of(rings: [Ring]) -> Tower {
  joints = List.filled(rings.size - 1, JointTolerance { step: 2000, gap: 2000 })
  Tower {
    marks: i32(rings[0].bottom.size),
    rings,
    door: none,
    drawing: Drawing { joints, lean: 10_000, seam_separation: 30_000 },
  }
}

pub fn perfect_tower(ring_count: Size, marks: Size) -> Tower {
  tower_of(List.filled(ring_count, perfect_ring(marks)))
}

// The ring as it might leave the rolls: oval, out of square, a little wavy, and with one seam.
fn rolled(drawn: Ring, edit rng: Rng) -> Ring {
  var ring = Ring { ..drawn, seams: [i32(rng.below(360_000))] }
  (oval, long_axis) = (2000 + rng.below(1000), rng.below(360))
  spoil(edit ring.bottom, edit rng, oval, long_axis)
  spoil(edit ring.top, edit rng, oval, long_axis)
  ring
}

fn spoil(edit rim: [Reading], edit rng: Rng, oval: Int, long_axis: Int) {
  bulge(edit rim, 1, rng.below(1000), rng.below(360))
  bulge(edit rim, 2, oval, long_axis)
  warp(edit rim, 1, rng.below(2000), rng.below(360))
  warp(edit rim, 3, rng.below(400), rng.below(360))
  for edit reading in rim {
    reading.radius += i32(rng.below(100))
    reading.height += i32(rng.below(50))
  }
}

pub fn rolled_tower(edit rng: Rng, ring_count: Size, marks: Size) -> Tower {
  var rings = List<Ring>()
  for _ in 0..ring_count { rings.push(rolled(perfect_ring(marks), edit rng)) }
  tower_of(rings)
}

// Flawless rings that narrow from 5 or 6 m across to about half that. No two have the same height
// or taper, or were measured from the same level.
pub fn cones(edit rng: Rng, ring_count: Size, marks: Size) -> List<Ring> {
  var rings = List<Ring>(), bottom = 2_500_000 + rng.below(500_000)
  for _ in 0..ring_count {
    top = bottom - (1_000_000 + rng.below(500_000)) / ring_count
    height = 1_500_000 + rng.below(2_500_000)
    rings.push(cone(marks, bottom, top, height, level: rng.below(2_000_000) - 1_000_000))
    bottom = top
  }

  rings
}

pub fn tapered_tower(edit rng: Rng, ring_count: Size, marks: Size) -> Tower {
  var rings = cones(edit rng, ring_count, marks)
  for edit ring in rings { ring = rolled(ring, edit rng) }
  tower_of(rings)
}

// Flawless rings on 12 marks with the door in ring 0, on a drawing that allows a step of 3 mm, a
// gap of 2 mm and a lean of 1 mm.
pub fn plain_tower(ring_count: Size) -> Tower {
  var tower = Tower { ..perfect_tower(ring_count, 12), door: 0 }
  for edit joint in tower.drawing.joints { joint.step = 3000 }
  tower.drawing.lean = 1000
  tower
}

// A plain tower with an entry in `welds` for each joint.
pub fn welded_tower(welds: [Int?]) -> Tower { Tower { ..plain_tower(welds.size + 1), welds } }

// Two plain rings that meet in ovals of this size, which line up at offsets 0 and 6.
pub fn oval_pair(size: Int) -> Tower {
  var tower = plain_tower(2)
  bulge(edit tower.rings[0].top, 2, size, 0)
  bulge(edit tower.rings[1].bottom, 2, size, 0)
  tower
}

// Three plain rings with two slopes, which each move the top by 3 mm, and cancel if joint 1 is at
// offset 6.
pub fn two_slopes() -> Tower {
  var tower = plain_tower(3)
  warp(edit tower.rings[1].bottom, 1, 1000, 0)
  warp(edit tower.rings[2].bottom, 1, 2000, 0)
  tower
}

// A flawless part on 12 marks, which is as tall as its rings together and is measured exactly.
pub fn perfect_part(first: Int, last: Int) -> Part {
  ring = cone(12, radius, radius, (last - first + 1) * ring_height)
  shift = AxisShift { x: 0, y: 0, uncertainty: 0 }
  Part { first, last, bottom: ring.bottom, top: ring.top, uncertainty: ring.uncertainty, shift }
}
