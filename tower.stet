// What the caller passes in, and the reasons why it may be refused.
//
// The fields have plain integer types and not ranged ones, because a broken range would abort a C
// program, where a bad measurement should only be refused.

// A whole circle, in thousandths of a degree.
export const full_circle = 360_000

// Fewer can miss much of an oval, and four can miss all of it.
const min_marks = 8

// Where a rim's edge is at one mark. Both rims of a ring are measured from the same upright axis
// and the same level, which can be any level.
pub data Reading { radius: i32, height: i32 }

// The most by which any one reading may be wrong, in either direction.
pub data Uncertainty { radius: i32, height: i32 }

pub data Ring {
  // One reading for each mark.
  bottom: List<Reading>,
  // One reading for each mark.
  top: List<Reading>,
  // The angle of each lengthwise weld seam. A forged flange has none.
  seams: List<i32>,
  uncertainty: Uncertainty,
}

// The largest step and gap that the drawing allows at one joint.
pub data JointTolerance { step: i32, gap: i32 }

pub data Drawing {
  // One for each joint, since they depend on the plates' thickness.
  joints: List<JointTolerance>,
  // How far the center of the highest rim may be to one side of the center of the lowest.
  lean: i32,
  // The least angle between a seam and any seam of a neighboring ring.
  seam_separation: i32,
}

// Lengths are in micrometers and angles in thousandths of a degree. Marks and angles run
// counterclockwise as seen from above, starting at a ring's mark 0. Rings and joints are counted
// from 0 at the bottom, so joint n is on top of ring n.
pub data Tower {
  // How many equal steps the shop's marking circle has.
  marks: i32,
  // From the bottom up.
  rings: List<Ring>,
  // Which ring has the door. An upper section has none.
  door: Int?,
  drawing: Drawing,
  // One for each joint, or empty if nothing is welded. A joint that's already welded has its
  // offset, which is the lower ring's mark at which the upper ring's mark 0 sits.
  welds: List<Int?> = [],
}

// The offset at which joint `at` is already welded, if it is.
pub fn Tower.weld(self, at: Int) -> Int? { try @welds.get(at) }

// Why there's no plan. A case's number is that of the ring or the joint that's at fault.
pub type Problem =
  // The marking circle has fewer than 8 steps.
  | too_few_marks
  | no_rings
  // The door is in a ring that isn't there.
  | bad_door
  // There has to be one tolerance for each joint.
  | wrong_tolerance_count
  // It has to be above zero.
  | bad_lean_tolerance
  // The step and the gap both have to be above zero.
  | bad_joint_tolerance(Int)
  // It has to be from 0 to 180 degrees.
  | bad_seam_separation
  // Each rim needs one reading for each mark.
  | wrong_reading_count(Int)
  // Every radius has to be above zero.
  | bad_radius(Int)
  // A seam's angle has to be at least 0 and under 360 degrees.
  | bad_seam(Int)
  // An uncertainty is negative, or is over 1% of the ring's radius.
  | bad_uncertainty(Int)
  // A rim's center is further than 1% of its radius from the axis that it was measured from.
  | off_center(Int)
  // A rim slopes by more than 1 in 100.
  | out_of_square(Int)
  // A reading differs from its rim's mean by more than 5% of the radius.
  | misshapen(Int)
  // At some mark, the top rim isn't above the bottom rim.
  | upside_down(Int)
  // The stack's height, with its uncertainty, is more than a length can hold, which is 2,147 m.
  | too_tall
  // No turn keeps the seams at this joint far enough apart.
  | seams_clash(Int)
  // It has to be at least 1.
  | bad_search_width
  // There has to be one entry in `welds` for each joint, or none at all.
  | wrong_weld_count
  // This joint's welded offset isn't a mark of the circle.
  | bad_weld(Int)
  // This joint is welded with two seams too close, so the weld must be cut.
  | welded_seams_clash(Int)

// Says what's wrong, for a person to read.
export fn Problem.message(self) -> Text {
  match self {
    :too_few_marks => "the marking circle needs at least {min_marks} steps"
    :no_rings => "there are no rings"
    :bad_door => "the door is in a ring that isn't there"
    :wrong_tolerance_count => "the drawing needs one tolerance for each joint"
    :bad_lean_tolerance => "the lean's tolerance has to be above zero"
    :bad_joint_tolerance(joint) => "joint {joint}: its tolerances have to be above zero"
    :bad_seam_separation => "the seam separation has to be from 0 to 180 degrees"
    :wrong_reading_count(ring) => "ring {ring}: each rim needs one reading for each mark"
    :bad_radius(ring) => "ring {ring}: every radius has to be above zero"
    :bad_seam(ring) => "ring {ring}: a seam has to be at 0 or more, and under 360 degrees"
    :bad_uncertainty(ring) => "ring {ring}: an uncertainty has to be from 0 to 1% of the radius"
    :off_center(ring) => "ring {ring}: a rim is off center by more than 1% of its radius"
    :out_of_square(ring) => "ring {ring}: a rim slopes by more than 1 in 100"
    :misshapen(ring) => "ring {ring}: a reading is out by more than 5% of the radius"
    :upside_down(ring) => "ring {ring}: its top rim isn't above its bottom rim"
    :too_tall => "the stack may be over 2,147 m tall"
    :seams_clash(joint) => "joint {joint}: no turn keeps the seams far enough apart"
    :bad_search_width => "the search's width has to be at least 1"
    :wrong_weld_count => "the welds need one entry for each joint, or none at all"
    :bad_weld(joint) => "joint {joint}: its welded offset isn't a mark of the circle"
    :welded_seams_clash(joint) =>
      "joint {joint}: it's welded with two seams too close, so the weld must be cut"
  }
}

// Refuses a tower whose lists don't fit together, or that has a number outside its range.
pub fn Tower.validate(self) fails Problem {
  claim succeeds == @is_valid()

  if @marks < min_marks { fail :too_few_marks }
  if @rings.is_empty() { fail :no_rings }
  if @door is some(door) and not 0 <= door < @rings.size { fail :bad_door }
  if @drawing.joints.size != @rings.size - 1 { fail :wrong_tolerance_count }
  if @drawing.lean <= 0 { fail :bad_lean_tolerance }
  if not 0 <= @drawing.seam_separation <= full_circle / 2 { fail :bad_seam_separation }
  if @drawing.joints.find_where(joint => joint.step <= 0 or joint.gap <= 0) is some(at) {
    fail :bad_joint_tolerance(at)
  }

  for at, ring in @rings {
    if ring.bottom.size != @marks or ring.top.size != @marks { fail :wrong_reading_count(at) }
    if has_bad_radius(ring.bottom) or has_bad_radius(ring.top) { fail :bad_radius(at) }
    if ring.seams.any(seam => not 0 <= seam < full_circle) { fail :bad_seam(at) }
    if ring.uncertainty.radius < 0 or ring.uncertainty.height < 0 { fail :bad_uncertainty(at) }
  }

  if not @welds.is_empty() and @welds.size != @rings.size - 1 { fail :wrong_weld_count }
  for at, weld in @welds {
    if weld is some(offset) and not 0 <= offset < @marks { fail :bad_weld(at) }
  }
}

fn has_bad_radius(rim: [Reading]) -> Bool { rim.any(reading => reading.radius <= 0) }

pub spec fn Tower.is_valid(self) -> Bool {
  @marks >= 8
    and @rings.size >= 1
    and (if @door is some(door) { 0 <= door < @rings.size })
    and @drawing.joints.size == @rings.size - 1
    and @drawing.lean > 0
    and 0 <= @drawing.seam_separation <= 180_000
    and (every joint in @drawing.joints { joint.step > 0 and joint.gap > 0 })
    and (every ring in @rings { ring.is_valid(@marks) })
    and (@welds.size == 0 or @welds.size == @rings.size - 1)
    and every weld in @welds {
      if weld is some(offset) { 0 <= offset < @marks }
    }
}

// Its top rim is above its bottom rim all the way round, as any real ring's is.
pub spec fn Ring.is_upright(self) -> Bool {
  @top.size == @bottom.size
    and every mark in 0..@top.size { @top[mark].height > @bottom[mark].height }
}

pub spec fn Ring.is_valid(self, marks: Int) -> Bool {
  @bottom.size == marks
    and @top.size == marks
    and (every reading in @bottom { reading.radius > 0 })
    and (every reading in @top { reading.radius > 0 })
    and (every seam in @seams { 0 <= seam < 360_000 })
    and @uncertainty.radius >= 0
    and @uncertainty.height >= 0
}
