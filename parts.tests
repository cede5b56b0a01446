// Plans for towers with parts that were measured after they were welded.

import ./ringfit { plan }
import ./samples { perfect_part, welded_tower }
import ./tower { BadPart, Fault, Part, Tower }

// The refusal's part and fault, or none if there's a plan.
fn refusal(tower: Tower) -> (Int, Fault)? {
  _ = plan(tower) catch problem {
    :bad_part(bad) = problem else panic("only a part is at fault")
    return (bad.number, bad.fault)
  }

  none
}

// Four rings, of which the lowest three are welded together.
fn with_parts(runs: [(Int, Int)]) -> Tower {
  parts = runs.map(((first, last)) => Part { ..perfect_part(0, 1), first, last })
  Tower { ..welded_tower([0, 0, none]), parts }
}

test "a part has to be two or more of the tower's rings, all welded together" {
  expect refusal(with_parts([each((0, 1), (1, 2), (0, 2))])) is none
  expect refusal(with_parts([(1, 3)])) == (0, :not_welded)
  expect refusal(Tower { ..with_parts([(0, 1)]), welds: [] }) == (0, :not_welded)
  expect refusal(with_parts([each((1, 1), (2, 1))])) == (0, :too_few_rings)
  expect refusal(with_parts([each((-1, 1), (2, 4), (Int.min_value(), Int.max_value()))]))
    == (0, :missing_ring)
}

test "of two parts that share a ring, the later in the list is refused" {
  expect refusal(with_parts([(1, 2), (0, 1)])) == (1, :shared_ring)
  expect refusal(with_parts([(0, 1), each((1, 2), (0, 1), (0, 2))])) == (1, :shared_ring)

  var tower = Tower { ..with_parts([(2, 3), (0, 1)]), welds: [0, 0, 0] }
  expect refusal(tower) is none
  tower.parts = [perfect_part(0, 3), perfect_part(1, 2)]
  expect refusal(tower) == (1, :shared_ring)
}

// What's wrong with the second of two good parts once it has been changed. It's rings 0 and 1.
fn fault_after(change: fn(edit Part)) -> Fault? {
  var tower = welded_tower([3, none, 0])
  tower.parts = [perfect_part(2, 3), perfect_part(0, 1)]
  change(edit tower.parts[1])
  (number, fault) = try refusal(tower)
  expect number == 1
  fault
}

test "a part's numbers have to be in their ranges" {
  expect fault_after((edit part) => part.top.truncate(11)) == :wrong_reading_count
  expect fault_after((edit part) => part.bottom.clear()) == :wrong_reading_count
  expect fault_after((edit part) => { part.bottom[11].radius = 0 }) == :bad_radius
  expect fault_after((edit part) => { part.top[0].radius = -1 }) == :bad_radius
  expect fault_after((edit part) => { part.uncertainty.radius = -1 }) == :bad_uncertainty
  expect fault_after((edit part) => { part.uncertainty.height = -1 }) == :bad_uncertainty
  expect fault_after((edit part) => { part.shift.uncertainty = -1 }) == :bad_shift_uncertainty
}

test "a message names the part" {
  expect Fault.not_welded.in_part(2).message() == "part 2: a joint inside it isn't welded"
}
