// Lists every way to do something, for the tests that try them all. It takes nothing from the
// library but a joint's offset.

import ./joint { Joint }

// Every way to take one item from each list, with the last list's item changing fastest.
pub fn combinations<T: Owned + Copy>(lists: [List<T>]) -> List<List<T>> {
  var all: List<List<T>> = [[]]
  for items in lists {
    all = all.flat_map(start => items.map(item => start + [item]))
  }

  all
}

fn numbers_below(count: Size) -> List<Int> { List.filled_by(count, number => number) }

// Every way to turn the rings but the bottom one.
pub fn all_turnings(ring_count: Size, marks: Size) -> List<List<Int>> {
  combinations(List.filled_by(ring_count, at => if at == 0 { [0] } else { numbers_below(marks) }))
}

// Every way to pick a position in each joint's choices.
pub fn all_picks(choices: [List<Joint>]) -> List<List<Int>> {
  combinations(choices.map(joints => numbers_below(joints.size)))
}

// The turn of each ring that these picks give.
pub fn turns_of(picks: [Int], choices: [List<Joint>], marks: Int) -> List<Int> {
  var turns: List<Int> = [0]
  for at, pick in picks { turns.push((turns[at] + choices[at][pick].offset) % marks) }
  turns
}

// If a list were short, the tests that use it would check less, and still pass.
test "every combination is listed once" {
  expect combinations<Int>([[1, 2], [3], [4, 5]]) == [[1, 3, 4], [1, 3, 5], [2, 3, 4], [2, 3, 5]]
  expect all_picks([]) == [[]] and all_turnings(1, 8) == [[0]]
  expect all_turnings(3, 2) == [[0, 0, 0], [0, 0, 1], [0, 1, 0], [0, 1, 1]]
}
