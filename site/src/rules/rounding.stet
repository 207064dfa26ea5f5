// Rounding a quotient, in whatever unit it's counted.

// The whole number nearest to `total / count`. A half goes away from zero, so signs are treated
// alike.
pub spec fn nearest(total: Int, count: Int) -> Int {
  opaque

  claim if count > 0 { 2 * (result * count - total).abs() <= count }

  if count <= 0 { return 0 }
  size = total.abs() / count + if 2 * (total.abs() % count) >= count { 1 } else { 0 }
  if total < 0 { -size } else { size }
}

pub fn divide_rounded(total: Int, count: Int) -> Int {
  require count > 0
  claim result == nearest(total, count)

  (2 * total + if total < 0 { -count } else { count }) / (2 * count)
}

expect [14, 15, -14, -15].map(total => divide_rounded(total, 10)) == [1, 2, -1, -2]
