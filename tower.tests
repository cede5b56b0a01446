import ./samples

// What's wrong with a good tower of three rings once it has been changed.
fn problem_after(change: fn(edit Tower)) -> Problem? {
  var tower = samples.perfect_tower(3, 8)
  change(edit tower)
  tower.validate() catch problem { return problem }
  none
}

test "numbers at the ends of their ranges are accepted" {
  expect samples.perfect_tower(1, 8).validate() succeeds
  expect problem_after((edit t) => { t.door = each(0, 2) }) is none
  expect problem_after((edit t) => { t.rings[1].seams = [0, 359_999] }) is none
  expect problem_after((edit t) => { t.drawing.seam_separation = each(0, 180_000) }) is none
}

test "a tower with too few marks, rings or tolerances, or a door in no ring, is refused" {
  expect samples.perfect_tower(2, each(0..8)).validate() fails :too_few_marks
  expect problem_after((edit t) => t.rings.clear()) == :no_rings
  expect problem_after((edit t) => { t.door = each(-1, 3) }) == :bad_door
  expect problem_after((edit t) => t.drawing.joints.truncate(1)) == :wrong_tolerance_count
}

test "a drawing that was left blank or makes no sense is refused" {
  expect problem_after((edit t) => { t.drawing.lean = 0 }) == :bad_lean_tolerance
  expect problem_after((edit t) => { t.drawing.joints[1].step = 0 }) == :bad_joint_tolerance(1)
  expect problem_after((edit t) => { t.drawing.joints[0].gap = -1 }) == :bad_joint_tolerance(0)
  expect problem_after((edit t) => { t.drawing.seam_separation = each(-1, 180_001) })
    == :bad_seam_separation
}

test "a bad measurement is refused, with the number of its ring" {
  expect problem_after((edit t) => t.rings[2].top.truncate(7)) == :wrong_reading_count(2)
  expect problem_after((edit t) => t.rings[0].bottom.clear()) == :wrong_reading_count(0)
  expect problem_after((edit t) => { t.rings[1].top[7].radius = 0 }) == :bad_radius(1)
  expect problem_after((edit t) => { t.rings[1].seams = [each(-1, 360_000)] }) == :bad_seam(1)
  expect problem_after((edit t) => { t.rings[2].uncertainty.height = -1 }) == :bad_uncertainty(2)
}

test "a weld has to be at a mark, and the welds have to match the joints" {
  expect problem_after((edit t) => { t.welds = each([0, 7], [none, 3], [none, none]) }) is none
  expect problem_after((edit t) => { t.welds = [none, each(-1, 8)] }) == :bad_weld(1)
  expect problem_after((edit t) => { t.welds = each([0], [0, 0, none]) }) == :wrong_weld_count
}

test "a tack has to be at a mark, and the tacks have to match the joints" {
  expect problem_after((edit t) => { t.tacks = each([0, 7], [none, 3], [none, none]) }) is none
  expect problem_after((edit t) => { t.tacks = [none, each(-1, 8)] }) == :bad_tack(1)
  expect problem_after((edit t) => { t.tacks = each([0], [0, 0, none]) }) == :wrong_tack_count
}

test "a message names the ring or the joint" {
  expect Problem.bad_radius(4).message() == "ring 4: every radius has to be above zero"
  expect Problem.seams_clash(2).message() == "joint 2: no turn keeps the seams far enough apart"
}
