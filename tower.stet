// What the caller passes in, and the reasons why it may be refused.
//
// The fields have plain integer types and not ranged ones, because a broken range would abort a C
// program, where a bad measurement should only be refused.

// A whole circle, in thousandths of a degree.
export const full_circle = 360_000

// Fewer can miss much of an oval, and four can miss all of it.
const min_marks = 8

// Where a rim's edge is at one mark. Both rims of a ring are measured from the same upright axis
// and the same level, which can be any level.
pub data Reading { radius: i32, height: i32 }

// The most by which any one reading may be wrong, in either direction.
pub data Uncertainty { radius: i32, height: i32 }

pub data Ring {
  // One reading for each mark.
  bottom: List<Reading>,
  // One reading for each mark.
  top: List<Reading>,
  // The angle of each lengthwise weld seam. A forged flange has none.
  seams: List<i32>,
  uncertainty: Uncertainty,
}

// From the axis that a part's lowest rim was read from, to that of its highest.
pub data AxisShift {
  // Toward the first ring's mark 0.
  x: i32,
  // Toward a quarter turn counterclockwise from that.
  y: i32,
  // The furthest that it may be wrong, in any direction.
  uncertainty: i32,
}

// A run of two or more rings that was measured after all of its joints were welded. Each of its two
// rims is read from its own upright axis near its center, and both from the same level.
pub data Part {
  // Its lowest ring.
  first: Int,
  // Its highest ring.
  last: Int,
  // Its lowest rim, with one reading for each of the first ring's marks.
  bottom: List<Reading>,
  // Its highest rim, with one reading for each of the last ring's marks.
  top: List<Reading>,
  uncertainty: Uncertainty,
  shift: AxisShift,
}

// Its readings are fitted just as a ring's are.
pub fn Part.as_ring(self) -> Ring {
  Ring { bottom: @bottom, top: @top, seams: [], uncertainty: @uncertainty }
}

// The largest step and gap that the drawing allows at one joint.
pub data JointTolerance { step: i32, gap: i32 }

pub data Drawing {
  // One for each joint, since they depend on the plates' thickness.
  joints: List<JointTolerance>,
  // How far the center of the highest rim may be to one side of the center of the lowest.
  lean: i32,
  // The least angle between a seam and any seam of a neighboring ring.
  seam_separation: i32,
}

// Lengths are in micrometers and angles in thousandths of a degree. Marks and angles run
// counterclockwise as seen from above, starting at a ring's mark 0. Rings and joints are counted
// from 0 at the bottom, so joint n is on top of ring n.
pub data Tower {
  // How many equal steps the shop's marking circle has.
  marks: i32,
  // From the bottom up.
  rings: List<Ring>,
  // Which ring has the door. An upper section has none.
  door: Int?,
  drawing: Drawing,
  // One for each joint, or empty if nothing is welded. A joint that's already welded has its
  // offset, which is the lower ring's mark at which the upper ring's mark 0 sits.
  welds: List<Int?> = [],
  // In any order. Their figures replace their rings' for the lean, and for the joints at their
  // ends.
  parts: List<Part> = [],
  // One for each joint, or empty if nothing is tacked. A joint that's only tacked has its offset,
  // as for a weld. The plan keeps it if the step, the gap and the seams all pass there.
  tacks: List<Int?> = [],
}

// The offset at which joint `at` is already welded, if it is.
pub fn Tower.weld(self, at: Int) -> Int? { try @welds.get(at) }

// The offset at which joint `at` is tacked, if it is.
pub fn Tower.tack(self, at: Int) -> Int? { try @tacks.get(at) }

// Both rings of joint `at` are in one measured part.
pub spec fn Tower.is_inside_part(self, at: Int) -> Bool {
  any part in @parts { part.first <= at < part.last }
}

// Why there's no plan. A case's number is that of the ring or the joint that's at fault.
pub type Problem =
  // The marking circle has fewer than 8 steps.
  | too_few_marks
  | no_rings
  // The door is in a ring that isn't there.
  | bad_door
  // There has to be one tolerance for each joint.
  | wrong_tolerance_count
  // It has to be above zero.
  | bad_lean_tolerance
  // The step and the gap both have to be above zero.
  | bad_joint_tolerance(Int)
  // It has to be from 0 to 180 degrees.
  | bad_seam_separation
  // Each rim needs one reading for each mark.
  | wrong_reading_count(Int)
  // Every radius has to be above zero.
  | bad_radius(Int)
  // A seam's angle has to be at least 0 and under 360 degrees.
  | bad_seam(Int)
  // An uncertainty is negative, or is over 1% of the ring's radius.
  | bad_uncertainty(Int)
  // A rim's center is further than 1% of its radius from the axis that it was measured from.
  | off_center(Int)
  // A rim slopes by more than 1 in 100.
  | out_of_square(Int)
  // A reading differs from its rim's mean by more than 5% of the radius.
  | misshapen(Int)
  // At some mark, the top rim isn't above the bottom rim.
  | upside_down(Int)
  // The stack's height, with its uncertainty, is more than a length can hold, which is 2,147 m.
  | too_tall
  // No turn keeps the seams at this joint far enough apart.
  | seams_clash(Int)
  // It has to be at least 1.
  | bad_search_width
  // There has to be one entry in `welds` for each joint, or none at all.
  | wrong_weld_count
  // This joint's welded offset isn't a mark of the circle.
  | bad_weld(Int)
  // This joint is welded with two seams too close, so the weld must be cut.
  | welded_seams_clash(Int)
  | bad_part(BadPart)
  // There has to be one entry in `tacks` for each joint, or none at all.
  | wrong_tack_count
  // This joint's tacked offset isn't a mark of the circle.
  | bad_tack(Int)
  // This joint is given as both tacked and welded.
  | tacked_and_welded(Int)

// `number` is the part's place in the tower's list, from 0.
pub data BadPart { number: Int, fault: Fault }

// What's wrong with a part. Those that a ring can have too mean what they do in a Problem.
pub table Fault         | message: Str {
  too_few_rings         | "it needs two or more rings, with the lowest first"
  missing_ring          | "it has a ring that isn't there"
  not_welded            | "a joint inside it isn't welded"
  shared_ring           | "it shares a ring with an earlier part"
  wrong_reading_count   | "each rim needs one reading for each mark"
  bad_radius            | "every radius has to be above zero"
  bad_uncertainty       | "an uncertainty has to be from 0 to 1% of the radius"
  off_center            | "a rim is off center by more than 1% of its radius"
  out_of_square         | "a rim slopes by more than 1 in 100"
  misshapen             | "a reading is out by more than 5% of the radius"
  upside_down           | "its top rim isn't above its bottom rim"
  bad_shift             | "its shift is more than 1% of its height"
  bad_shift_uncertainty | "its shift's uncertainty has to be from 0 to 1% of its height"
  wrong_height          | "its height differs from the sum of its rings' by more than 1%"
}

pub fn Fault.in_part(self, number: Int) -> Problem { :bad_part(BadPart { number, fault: self }) }

// What can be wrong with the readings of a ring or a part alike, and what that's called in a part.
pub table Flaw        | fault: Fault {
  wrong_reading_count | :wrong_reading_count
  bad_radius          | :bad_radius
  bad_uncertainty     | :bad_uncertainty
  off_center          | :off_center
  out_of_square       | :out_of_square
  misshapen           | :misshapen
  upside_down         | :upside_down
}

fn Flaw.in_ring(self, number: Int) -> Problem {
  match self {
    :wrong_reading_count => :wrong_reading_count(number)
    :bad_radius => :bad_radius(number)
    :bad_uncertainty => :bad_uncertainty(number)
    :off_center => :off_center(number)
    :out_of_square => :out_of_square(number)
    :misshapen => :misshapen(number)
    :upside_down => :upside_down(number)
  }
}

// Whose readings are being checked, by its place in the tower's rings or parts.
pub type Piece = ring(Int) | part(Int)

pub fn Piece.refusal(self, flaw: Flaw) -> Problem {
  match self {
    :ring(number) => flaw.in_ring(number)
    :part(number) => flaw.fault.in_part(number)
  }
}

// Says what's wrong, for a person to read.
export fn Problem.message(self) -> Text {
  match self {
    :too_few_marks => "the marking circle needs at least {min_marks} steps"
    :no_rings => "there are no rings"
    :bad_door => "the door is in a ring that isn't there"
    :wrong_tolerance_count => "the drawing needs one tolerance for each joint"
    :bad_lean_tolerance => "the lean's tolerance has to be above zero"
    :bad_joint_tolerance(joint) => "joint {joint}: its tolerances have to be above zero"
    :bad_seam_separation => "the seam separation has to be from 0 to 180 degrees"
    :wrong_reading_count(ring) => "ring {ring}: {Fault.wrong_reading_count.message}"
    :bad_radius(ring) => "ring {ring}: {Fault.bad_radius.message}"
    :bad_seam(ring) => "ring {ring}: a seam has to be at 0 or more, and under 360 degrees"
    :bad_uncertainty(ring) => "ring {ring}: {Fault.bad_uncertainty.message}"
    :off_center(ring) => "ring {ring}: {Fault.off_center.message}"
    :out_of_square(ring) => "ring {ring}: {Fault.out_of_square.message}"
    :misshapen(ring) => "ring {ring}: {Fault.misshapen.message}"
    :upside_down(ring) => "ring {ring}: {Fault.upside_down.message}"
    :too_tall => "the stack may be over 2,147 m tall"
    :seams_clash(joint) => "joint {joint}: no turn keeps the seams far enough apart"
    :bad_search_width => "the search's width has to be at least 1"
    :wrong_weld_count => "the welds need one entry for each joint, or none at all"
    :bad_weld(joint) => "joint {joint}: its welded offset isn't a mark of the circle"
    :welded_seams_clash(joint) =>
      "joint {joint}: it's welded with two seams too close, so the weld must be cut"
    :bad_part(bad) => "part {bad.number}: {bad.fault.message}"
    :wrong_tack_count => "the tacks need one entry for each joint, or none at all"
    :bad_tack(joint) => "joint {joint}: its tacked offset isn't a mark of the circle"
    :tacked_and_welded(joint) => "joint {joint}: it's given as both tacked and welded"
  }
}

// Refuses a tower whose lists don't fit together, or that has a number outside its range.
pub fn Tower.validate(self) fails Problem {
  claim succeeds == @is_valid()

  if @marks < min_marks { fail :too_few_marks }
  if @rings.is_empty() { fail :no_rings }
  if @door is some(door) and not 0 <= door < @rings.size { fail :bad_door }
  if @drawing.joints.size != @rings.size - 1 { fail :wrong_tolerance_count }
  if @drawing.lean <= 0 { fail :bad_lean_tolerance }
  if not 0 <= @drawing.seam_separation <= full_circle / 2 { fail :bad_seam_separation }
  if @drawing.joints.find_where(joint => joint.step <= 0 or joint.gap <= 0) is some(at) {
    fail :bad_joint_tolerance(at)
  }

  for at, ring in @rings {
    @check_rims(:ring(at), ring.bottom, ring.top)
    if ring.seams.any(seam => not 0 <= seam < full_circle) { fail :bad_seam(at) }
    check_uncertainty(:ring(at), ring.uncertainty)
  }

  if not @welds.is_empty() and @welds.size != @rings.size - 1 { fail :wrong_weld_count }
  for at, weld in @welds {
    if weld is some(offset) and not 0 <= offset < @marks { fail :bad_weld(at) }
  }

  if not @tacks.is_empty() and @tacks.size != @rings.size - 1 { fail :wrong_tack_count }
  for at, tack in @tacks {
    if tack is some(offset) and not 0 <= offset < @marks { fail :bad_tack(at) }
    if tack is not none and @weld(at) is not none { fail :tacked_and_welded(at) }
  }

  for number in 0..@parts.size { @check_part(number) }
}

fn Tower.check_part(self, number: Int) fails Problem {
  proved require 0 <= number < @parts.size
  claim succeeds == @has_valid_part(number)

  part = @parts[number]
  if part.last <= part.first { fail Fault.too_few_rings.in_part(number) }
  if part.first < 0 or part.last >= @rings.size { fail Fault.missing_ring.in_part(number) }
  for at in part.first..part.last {
    if @weld(at) is none { fail Fault.not_welded.in_part(number) }
  }

  if @parts[..number].any(earlier => earlier.first <= part.last and part.first <= earlier.last) {
    fail Fault.shared_ring.in_part(number)
  }

  @check_rims(:part(number), part.bottom, part.top)
  check_uncertainty(:part(number), part.uncertainty)
  if part.shift.uncertainty < 0 { fail Fault.bad_shift_uncertainty.in_part(number) }
}

fn Tower.check_rims(self, piece: Piece, bottom: [Reading], top: [Reading]) fails Problem {
  if bottom.size != @marks or top.size != @marks { fail piece.refusal(:wrong_reading_count) }
  if has_bad_radius(bottom) or has_bad_radius(top) { fail piece.refusal(:bad_radius) }
}

fn has_bad_radius(rim: [Reading]) -> Bool { rim.any(reading => reading.radius <= 0) }

fn check_uncertainty(piece: Piece, uncertainty: Uncertainty) fails Problem {
  if uncertainty.radius < 0 or uncertainty.height < 0 { fail piece.refusal(:bad_uncertainty) }
}

// Refuses a part that isn't about as tall as its rings, as when one rim was read from the wrong
// level. That could hide most of the lean.
pub fn Tower.check_part_heights(self) fails Problem {
  proved require @is_valid()
  claim succeeds == every part in @parts { part.is_as_tall_as(@rings) }
  claim if fails {
    fails :bad_part(bad)
      and bad.fault is :wrong_height
      and 0 <= bad.number < @parts.size
      and not @parts[bad.number].is_as_tall_as(@rings)
  }

  for number, part in @parts {
    of_rings = @rings[part.first..=part.last].sum(ring => total_height(ring.bottom, ring.top))
    if 100 * (total_height(part.bottom, part.top) - of_rings).abs() > of_rings {
      fail Fault.wrong_height.in_part(number)
    }
  }
}

// The height from one rim's mean to the other's, times the number of marks so that it's exact.
fn total_height(bottom: [Reading], top: [Reading]) -> i128 {
  i128(top.sum(reading => reading.height)) - bottom.sum(reading => reading.height)
}

// Its height is within 1% of the sum of its rings'. Every rim has as many readings as the others,
// so their totals stand for their means.
pub spec fn Part.is_as_tall_as(self, rings: [Ring]) -> Bool {
  if not 0 <= @first <= @last < rings.size { return false }
  own = heights(@top) - heights(@bottom)
  stacked = rings[@first..=@last].sum(ring => heights(ring.top) - heights(ring.bottom))
  99 * stacked <= 100 * own <= 101 * stacked
}

spec fn heights(rim: [Reading]) -> Int { rim.sum(reading => reading.height) }

pub spec fn Tower.is_valid(self) -> Bool {
  @marks >= 8
    and @rings.size >= 1
    and (if @door is some(door) { 0 <= door < @rings.size })
    and @drawing.joints.size == @rings.size - 1
    and @drawing.lean > 0
    and 0 <= @drawing.seam_separation <= 180_000
    and (every joint in @drawing.joints { joint.step > 0 and joint.gap > 0 })
    and (every ring in @rings { ring.is_valid(@marks) })
    and (@welds.size == 0 or @welds.size == @rings.size - 1)
    and (every weld in @welds {
      if weld is some(offset) { 0 <= offset < @marks }
    })
    and (@tacks.size == 0 or @tacks.size == @rings.size - 1)
    and (every at, tack in @tacks {
      if tack is some(offset) {
        0 <= offset < @marks and (@welds.size == 0 or @welds[at] is none)
      }
    })
    and every number in 0..@parts.size { @has_valid_part(number) }
}

// It's a welded run of the tower's rings, clear of the earlier parts, with numbers in their ranges.
pub spec fn Tower.has_valid_part(self, number: Int) -> Bool {
  if not 0 <= number < @parts.size { return false }
  part = @parts[number]
  0 <= part.first < part.last < @rings.size
    and (every at in part.first..part.last { at < @welds.size and @welds[at] is not none })
    and (every earlier in 0..number {
      @parts[earlier].last < part.first or part.last < @parts[earlier].first
    })
    and part.as_ring().is_valid(@marks)
    and part.shift.uncertainty >= 0
}

// Its top rim is above its bottom rim all the way round, as any real ring's is.
pub spec fn Ring.is_upright(self) -> Bool {
  @top.size == @bottom.size
    and every mark in 0..@top.size { @top[mark].height > @bottom[mark].height }
}

pub spec fn Ring.is_valid(self, marks: Int) -> Bool {
  @bottom.size == marks
    and @top.size == marks
    and (every reading in @bottom { reading.radius > 0 })
    and (every reading in @top { reading.radius > 0 })
    and (every seam in @seams { 0 <= seam < 360_000 })
    and @uncertainty.radius >= 0
    and @uncertainty.height >= 0
}
