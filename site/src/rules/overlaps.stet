// Estimates how much harsher one reviewer is than another, from the files that were read by more
// than one person. It's the least-squares fit of `score = merit - harshness`, worked out exactly in
// whole numbers by eliminating first the merits and then the other reviewers.
import ./chains { are_linked }
import ./people { Reviewer, reviewer_count }
import ./sheet { Score, Sheet }
import ./tenths { Tenths, divide_rounded }

// What's known about two reviewers. `total / weight` is how many points lower the first one marks.
data Evidence { weight: Int = 0, total: Int = 0 }

// The evidence about every pair of reviewers.
type Comparisons { pairs: List<List<Evidence>> }
  where pairs.size == reviewer_count and pairs.all(row => row.size == reviewer_count)

// In the fit, each pair of a file's n readers counts for 1/n. This is in twelfths.
table pair_weight(reader_count: Int) -> Int {
  2    => 6
  3    => 4
  else => 3
}

fn file_evidence(row: [Score?], a: Reviewer, b: Reviewer) -> Evidence {
  (some(first), some(second)) = (row[Int(a)], row[Int(b)]) else return Evidence {}
  weight = pair_weight(row.count(score => score is not none))
  Evidence { weight, total: weight * (second - first) }
}

fn direct_evidence(sheet: Sheet, a: Reviewer, b: Reviewer) -> Evidence {
  if a == b { return Evidence {} }
  Evidence {
    weight: sheet.rows.sum(row => file_evidence(row, a, b).weight),
    total: sheet.rows.sum(row => file_evidence(row, a, b).total),
  }
}

fn Comparisons.new(sheet: Sheet) -> Comparisons {
  Comparisons { pairs: Reviewer.all.map(a => Reviewer.all.map(b => direct_evidence(sheet, a, b))) }
}

fn Comparisons.between(self, a: Reviewer, b: Reviewer) -> Evidence { @pairs[Int(a)][Int(b)] }

// Adds to the direct evidence what two steps through a go-between say. It's all multiplied by the
// go-between's whole weight, which saves dividing by that.
fn Evidence.with_detour(self, first: Evidence, second: Evidence, via_weight: Int) -> Evidence {
  Evidence {
    weight: @weight * via_weight + first.weight * second.weight,
    total: @total * via_weight + first.total * second.weight + first.weight * second.total,
  }
}

// Takes a reviewer out, and keeps what their shared files say about the others.
fn Comparisons.without(self, via: Reviewer) -> Comparisons {
  via_weight = @pairs[Int(via)].sum(evidence => evidence.weight)
  if via_weight == 0 { return self }
  Comparisons {
    pairs: Reviewer.all.map(a => Reviewer.all.map(b => @bypass(a, via, b, via_weight))),
  }
}

fn Comparisons.bypass(self, a: Reviewer, via: Reviewer, b: Reviewer, via_weight: Int) -> Evidence {
  if a == b or a == via or b == via { return Evidence {} }
  @between(a, b).with_detour(@between(a, via), @between(via, b), via_weight)
}

fn other_two(a: Reviewer, b: Reviewer) -> (Reviewer, Reviewer) {
  others = Reviewer.all.filter(reviewer => reviewer != a and reviewer != b)
  (others[0], others[1])
}

// How much harsher a is than b. Returns none if no chain of shared files joins them, since every
// answer would then fit the scores equally well.
pub fn harshness_gap(sheet: Sheet, a: Reviewer, b: Reviewer) -> Tenths? {
  claim (result is not none) == are_linked(sheet, a, b)

  if not are_linked(sheet, a, b) { return none }
  if a == b { return 0 }
  (c, d) = other_two(a, b)
  evidence = Comparisons(sheet).without(c).without(d).between(a, b)
  divide_rounded(10 * evidence.total, evidence.weight)
}
