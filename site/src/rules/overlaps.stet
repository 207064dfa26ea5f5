// Estimates how much harsher one reviewer is than another, from the files that were read by more
// than one person. It's the least-squares fit of `score = merit - harshness`, with the merits
// eliminated, and it's worked out exactly in whole numbers.
import ./chains { are_linked }
import ./people { Reviewer }
import ./sheet { Score, Sheet }
import ./tenths { Tenths, divide_rounded }

// What the files that two reviewers both read say about them. `total / weight` is how many points
// lower the first one marked those.
data Evidence { weight: Int, total: Int }

// In the fit, each pair of a file's readers counts for 1/n if it has n readers. This is in
// twelfths.
table pair_weight(reader_count: Int) -> Int {
  2    => 6
  3    => 4
  else => 3
}

fn file_evidence(row: [Score?], a: Reviewer, b: Reviewer) -> Evidence {
  (some(first), some(second)) = (row[Int(a)], row[Int(b)])
    else return Evidence { weight: 0, total: 0 }
  weight = pair_weight(row.count(score => score is not none))
  Evidence { weight, total: weight * (second - first) }
}

fn evidence(sheet: Sheet, a: Reviewer, b: Reviewer) -> Evidence {
  Evidence {
    weight: sheet.rows.sum(row => file_evidence(row, a, b).weight),
    total: sheet.rows.sum(row => file_evidence(row, a, b).total),
  }
}

fn determinant(x: [Int; 3], y: [Int; 3], z: [Int; 3]) -> Int {
  x[0] * (y[1] * z[2] - y[2] * z[1])
    - y[0] * (x[1] * z[2] - x[2] * z[1])
    + z[0] * (x[1] * y[2] - x[2] * y[1])
}

fn other_two(a: Reviewer, b: Reviewer) -> (Reviewer, Reviewer) {
  others = Reviewer.all.filter(reviewer => reviewer != a and reviewer != b)
  (others[0], others[1])
}

// Returns the gap as a numerator and a denominator. With b's harshness taken as zero, the fit has
// an equation for each of the other three reviewers, and Cramer's rule solves those for a's.
fn fit(sheet: Sheet, a: Reviewer, b: Reviewer) -> (Int, Int) {
  (c, d) = other_two(a, b)
  (ab, ac, ad) = (evidence(sheet, a, b), evidence(sheet, a, c), evidence(sheet, a, d))
  (cb, db, cd) = (evidence(sheet, c, b), evidence(sheet, d, b), evidence(sheet, c, d))

  // Someone outside b's group could have any harshness. Tying theirs down leaves the equations
  // with one solution, and has no effect on a's.
  c_tie = if are_linked(sheet, c, b) { 0 } else { 1 }
  d_tie = if are_linked(sheet, d, b) { 0 } else { 1 }

  a_column = [ab.weight + ac.weight + ad.weight, -ac.weight, -ad.weight]
  c_column = [-ac.weight, ac.weight + cb.weight + cd.weight + c_tie, -cd.weight]
  d_column = [-ad.weight, -cd.weight, ad.weight + db.weight + cd.weight + d_tie]
  totals = [
    ab.total + ac.total + ad.total,
    cb.total + cd.total - ac.total,
    db.total - cd.total - ad.total,
  ]
  (determinant(totals, c_column, d_column), determinant(a_column, c_column, d_column))
}

// How much harsher a is than b. Returns none if no chain of shared files joins them, since every
// answer would then fit the scores equally well.
pub fn harshness_gap(sheet: Sheet, a: Reviewer, b: Reviewer) -> Tenths? {
  claim (result is not none) == are_linked(sheet, a, b)

  if not are_linked(sheet, a, b) { return none }
  if a == b { return 0 }
  (numerator, denominator) = fit(sheet, a, b)
  divide_rounded(10 * numerator, denominator)
}
