// Draws the towers that are planned and then stacked in the solid model.

import math { tau }
import random { Rng }
import ./samples
import ./tower { AxisShift, Part, Reading, Ring, Tower, Uncertainty }

pub type Outline = straight | tapered

// From 8 to 44, and most often 8.
pub fn any_marks(edit rng: Rng) -> Size { max(8, 5 + rng.below(40)) }

pub fn any_tower(edit rng: Rng, outline: Outline, ring_count: Size, marks: Size) -> Tower {
  var tower = match outline {
    :straight => samples.rolled_tower(edit rng, ring_count, marks)
    :tapered => samples.tapered_tower(edit rng, ring_count, marks)
  }

  tower.door = rng.below(tower.rings.size)
  tower.drawing.seam_separation = i32(rng.below(120_000))
  tower.drawing.lean = i32(1 + rng.below(8000))
  for edit joint in tower.drawing.joints { joint.step = i32(1000 + rng.below(4000)) }
  tower
}

// Moves the seams so that no ring may turn, and so nothing cancels the lean.
pub fn pin(edit tower: Tower) {
  tower.drawing.seam_separation = 180_000
  for at in 0..tower.rings.size { tower.rings[at].seams = [i32(at % 2 * 180_000)] }
}

pub fn whole_tower(edit rng: Rng, is_pinned: Bool) -> Tower {
  var tower = any_tower(edit rng, :tapered, 30 + rng.below(11), any_marks(edit rng))
  if is_pinned { pin(edit tower) }
  tower
}

// Makes every rim oval by `oval`, and gives each ring uncertainties of under `roughness`.
pub fn roughen(edit tower: Tower, roughness: Int, oval: Int, edit rng: Rng) {
  for edit ring in tower.rings {
    samples.bulge(edit ring.bottom, 2, oval, rng.below(360))
    samples.bulge(edit ring.top, 2, oval, rng.below(360))
    ring.uncertainty = Uncertainty {
      radius: i32(rng.below(roughness)),
      height: i32(rng.below(roughness)),
    }
  }
}

// Round rings that are cut as wedges, each of which bends the stack toward its entry in `angles`.
pub fn cut_to_bend(rings: [Ring], rise: Int, angles: [Int]) -> Tower {
  var tower = samples.tower_of(rings)
  for at, angle in angles {
    samples.warp(edit tower.rings[at].bottom, 1, rise, angle)
    samples.warp(edit tower.rings[at].top, 1, -rise, angle)
  }

  tower
}

// It bends in long arcs or in a spiral, with a few sudden changes of direction.
pub fn bent_tower(edit rng: Rng, steepest: Int) -> Tower {
  rings = samples.cones(edit rng, 30 + rng.below(31), 8 + rng.below(17))
  var angles: List<Int> = [rng.below(360)]
  spiral = rng.below(2) * rng.below(30)
  for at in 1..rings.size {
    angles.push(if rng.below(15) == 0 { rng.below(360) } else { angles[at - 1] + spiral })
  }

  var tower = cut_to_bend(rings, rng.below(steepest), angles)
  pin(edit tower)
  tower
}

// Either nothing, or up to `most`.
pub fn flaw(edit rng: Rng, most: Int) -> Int { rng.below(2) * rng.below(most + 1) }

// Gives a rim some of the largest flaws that aren't refused.
pub fn mangle(edit rim: [Reading], edit rng: Rng) {
  percent = rim[0].radius / 100 - 10
  samples.bulge(edit rim, 1, flaw(edit rng, percent), rng.below(360))
  samples.warp(edit rim, 1, flaw(edit rng, percent), rng.below(360))

  // These have too many lobes to move the center or the plane.
  samples.bulge(edit rim, 2 + rng.below(rim.size - 3), flaw(edit rng, 4 * percent), rng.below(360))
  samples.warp(edit rim, 2 + rng.below(rim.size - 3), flaw(edit rng, 4 * percent), rng.below(360))
}

// Welds runs of up to `longest` rings at any offsets, and lists them as parts in any order. A
// part's rims are those of its end rings, and it has no shift yet.
pub fn weld_parts(edit tower: Tower, longest: Int, edit rng: Rng) {
  tower.drawing.seam_separation = 0
  for _ in 1..tower.rings.size { tower.welds.push(rng.below(tower.marks)) }

  var first = 0
  while first < tower.rings.size - 1 {
    last = min(first + rng.below(longest), tower.rings.size - 1)
    if last > first { tower.parts.push(part_of(tower.rings, first, last)) }
    if last < tower.welds.size and rng.below(2) == 0 { tower.welds[last] = none }
    first = last + 1
  }

  rng.shuffle(edit tower.parts)
}

fn part_of(rings: [Ring], first: Int, last: Int) -> Part {
  var top = copy rings[last].top
  for at in first..last {
    for edit reading in top {
      reading.height += rings[at].top[0].height - rings[at + 1].bottom[0].height
    }
  }

  shift = AxisShift { x: 0, y: 0, uncertainty: 0 }
  Part {
    first,
    last,
    bottom: rings[first].bottom,
    top,
    uncertainty: rings[first].uncertainty,
    shift,
  }
}

pub fn shift_anywhere(edit part: Part, length: Int, edit rng: Rng) {
  angle = tau * rng.float()
  part.shift.x = toward_zero(F64(length) * angle.cos())
  part.shift.y = toward_zero(F64(length) * angle.sin())
}

// Its parts have bent and warped in the welding, so their figures don't agree with their rings'.
pub fn partly_welded(take tower: Tower, longest: Int, roughness: Int, edit rng: Rng) -> Tower {
  var welded = tower
  roughen(edit welded, roughness, oval: 0, rng: edit rng)
  weld_parts(edit welded, longest, edit rng)
  for edit part in welded.parts {
    for lobes in 1..=2 {
      samples.bulge(edit part.bottom, lobes, rng.below(1000), rng.below(360))
      samples.bulge(edit part.top, lobes, rng.below(1000), rng.below(360))
      samples.warp(edit part.bottom, lobes, rng.below(1000), rng.below(360))
      samples.warp(edit part.top, lobes, rng.below(1000), rng.below(360))
    }

    shift_anywhere(edit part, rng.below(10_000 * (part.last - part.first + 1)), edit rng)
    part.shift.uncertainty = i32(rng.below(5 * roughness))
    part.uncertainty = Uncertainty {
      radius: i32(rng.below(roughness)),
      height: i32(rng.below(roughness)),
    }
  }

  welded
}

pub fn toward_zero(length: F64) -> i32 { i32(length.trunc().to_int() else panic("it's a length")) }
