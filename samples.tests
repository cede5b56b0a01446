// Rings and towers for the tests to share.

import ./tower { Drawing, JointTolerance, Reading, Ring, Tower, Uncertainty }

pub const radius = 2_000_000
pub const ring_height = 3_000_000

// A ring that's 4 m across and 3 m tall, with no seams, and is measured exactly.
pub fn perfect_ring(marks: Size) -> Ring {
  Ring {
    bottom: List.filled(marks, Reading { radius, height: 0 }),
    top: List.filled(marks, Reading { radius, height: ring_height }),
    seams: [],
    uncertainty: Uncertainty { radius: 0, height: 0 },
  }
}

// A tower with no door, which allows 2 mm at each joint and 10 mm of lean.
pub fn tower_of(rings: [Ring]) -> Tower {
  joints = List.filled(rings.size - 1, JointTolerance { step: 2000, gap: 2000 })
  Tower {
    marks: i32(rings[0].bottom.size),
    rings,
    door: none,
    drawing: Drawing { joints, lean: 10_000, seam_separation: 30_000 },
  }
}

pub fn perfect_tower(ring_count: Size, marks: Size) -> Tower {
  tower_of(List.filled(ring_count, perfect_ring(marks)))
}
