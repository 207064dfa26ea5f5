// The invented search's averages and estimates are kept in whole tenths of a point, so that its
// files are ranked by exactly the numbers that the page shows.
import ./rounding { divide_rounded, nearest }

pub type Tenths = Int

// Returns none if there are no numbers.
pub fn mean(numbers: [Tenths]) -> Tenths? {
  claim (result is none) == numbers.is_empty()
  claim if result is some(middle) { middle == nearest(numbers.sum(), numbers.size) }

  if numbers.is_empty() { none } else { divide_rounded(numbers.sum(), numbers.size) }
}

expect [14, 15, -14, -15].map(total => divide_rounded(total, 10)) == [1, 2, -1, -2]
expect mean([10, 10, 20]) == 13 and mean([]) is none
