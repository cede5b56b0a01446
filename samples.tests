// Rings and towers for the tests to share.

import math { tau }
import ./tower { Drawing, JointTolerance, Reading, Ring, Tower, Uncertainty }

pub const radius = 2_000_000
pub const ring_height = 3_000_000

// A ring that's 4 m across and 3 m tall, with no seams, and is measured exactly.
pub fn perfect_ring(marks: Size) -> Ring {
  Ring {
    bottom: List.filled(marks, Reading { radius, height: 0 }),
    top: List.filled(marks, Reading { radius, height: ring_height }),
    seams: [],
    uncertainty: Uncertainty { radius: 0, height: 0 },
  }
}

// A wave that has `lobes` peaks around the rim, with the first at the angle `peak`, in degrees.
fn wave(mark: Int, marks: Int, lobes: Int, size: Int, peak: Int) -> i32 {
  angle = F64(lobes) * tau * (F64(mark) / F64(marks) - F64(peak) / 360.0)
  i32((F64(size) * angle.cos()).round().to_int() else panic("a wave is small"))
}

// One lobe moves a rim sideways, and two make it oval.
pub fn bulge(edit rim: [Reading], lobes: Int, size: Int, peak: Int) {
  for mark in 0..rim.size { rim[mark].radius += wave(mark, rim.size, lobes, size, peak) }
}

// One lobe cuts a rim out of square, and two make it a saddle.
pub fn warp(edit rim: [Reading], lobes: Int, size: Int, peak: Int) {
  for mark in 0..rim.size { rim[mark].height += wave(mark, rim.size, lobes, size, peak) }
}

// A tower with no door, which allows 2 mm at each joint and 10 mm of lean.
pub fn tower_of(rings: [Ring]) -> Tower {
  joints = List.filled(rings.size - 1, JointTolerance { step: 2000, gap: 2000 })
  Tower {
    marks: i32(rings[0].bottom.size),
    rings,
    door: none,
    drawing: Drawing { joints, lean: 10_000, seam_separation: 30_000 },
  }
}

pub fn perfect_tower(ring_count: Size, marks: Size) -> Tower {
  tower_of(List.filled(ring_count, perfect_ring(marks)))
}
