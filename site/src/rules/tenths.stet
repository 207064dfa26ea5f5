// Averages and estimates are kept in whole tenths of a point, so that files are ranked by exactly
// the numbers that the page shows.
pub type Tenths = Int

// The whole number nearest to `total / count`. A half goes away from zero, so signs are treated
// alike.
pub spec fn nearest(total: Int, count: Int) -> Int {
  opaque

  claim if count > 0 { 2 * (result * count - total).abs() <= count }

  if count <= 0 { return 0 }
  size = total.abs() / count + if 2 * (total.abs() % count) >= count { 1 } else { 0 }
  if total < 0 { -size } else { size }
}

pub fn divide_rounded(total: Int, count: Int) -> Int {
  require count > 0
  claim result == nearest(total, count)
  claim 2 * (result * count - total).abs() <= count

  (2 * total + if total < 0 { -count } else { count }) / (2 * count)
}

// Returns none if there are no numbers.
pub fn mean(numbers: [Tenths]) -> Tenths? {
  claim (result is none) == numbers.is_empty()
  claim if result is some(middle) { middle == nearest(numbers.sum(), numbers.size) }

  if numbers.is_empty() { none } else { divide_rounded(numbers.sum(), numbers.size) }
}

expect [14, 15, -14, -15].map(total => divide_rounded(total, 10)) == [1, 2, -1, -2]
expect mean([10, 10, 20]) == 13 and mean([]) is none
