// Estimates how much harsher one reviewer is than another, from the files that were read by more
// than one person. It's the least-squares fit of `score = merit - harshness`, worked out exactly in
// whole numbers by eliminating first the merits and then the other reviewers.
import ./chains { are_linked, share_a_file }
import ./people { Candidate, Reviewer, candidate_count, reviewer_count }
import ./rounding { divide_rounded }
import ./sheet { Score, Sheet }
import ./tenths { Tenths }

part exact_fit

// What's known about two reviewers. `total / weight` is how many points lower the first one marks.
data Evidence { weight: Int = 0, total: Int = 0 }

// The evidence about every pair of reviewers.
type Comparisons { pairs: List<List<Evidence>> }
  where pairs.size == reviewer_count and pairs.all(row => row.size == reviewer_count)

// A file's weight is at most 6, and taking a reviewer out raises a limit of n to 6 n². Two scores
// differ by at most 100.
const direct_limit = 6 * candidate_count
const detour_limit = 6 * direct_limit * direct_limit
const final_limit = 6 * detour_limit * detour_limit

// Far more than any real gap, and small enough that a few can be added up.
pub const gap_limit = 1000 * final_limit

spec fn Evidence.is_within(self, limit: Int) -> Bool {
  0 <= @weight <= limit and -100 * limit <= @total <= 100 * limit
}

spec fn Comparisons.are_within(self, limit: Int) -> Bool {
  every a: Reviewer {
    every b: Reviewer { @between(a, b).is_within(limit) }
  }
}

spec fn Comparisons.connect(self, a: Reviewer, b: Reviewer) -> Bool { @between(a, b).weight > 0 }

// In the fit, each pair of a file's n readers counts for 1/n. This is in twelfths.
table pair_weight(reader_count: Int) -> Int {
  2    => 6
  3    => 4
  else => 3
}

fn file_evidence(row: [Score?], a: Reviewer, b: Reviewer) -> Evidence {
  (some(first), some(second)) = (row[Int(a)], row[Int(b)]) else return Evidence {}
  weight = pair_weight(row.count(score => score is not none))
  Evidence { weight, total: weight * (second - first) }
}

fn direct_evidence(sheet: Sheet, a: Reviewer, b: Reviewer) -> Evidence {
  claim never panics
  claim result.is_within(direct_limit)
  claim every file: Candidate {
    if a != b and sheet.has_scored(a, file) and sheet.has_scored(b, file) { result.weight > 0 }
  }

  if a == b { return Evidence {} }
  Evidence {
    weight: sheet.rows.sum(row => file_evidence(row, a, b).weight),
    total: sheet.rows.sum(row => file_evidence(row, a, b).total),
  }
}

fn Comparisons.new(sheet: Sheet) -> Comparisons {
  claim never panics
  claim result.are_within(direct_limit)
  claim every a: Reviewer {
    every b: Reviewer {
      if a != b and share_a_file(sheet, a, b) { result.connect(a, b) }
    }
  }

  Comparisons { pairs: Reviewer.all.map(a => Reviewer.all.map(b => direct_evidence(sheet, a, b))) }
}

fn Comparisons.between(self, a: Reviewer, b: Reviewer) -> Evidence { @pairs[Int(a)][Int(b)] }

fn Comparisons.weight_of(self, reviewer: Reviewer) -> Int {
  claim if @are_within(direct_limit) { result <= reviewer_count * direct_limit }
  claim if @are_within(detour_limit) {
    result <= reviewer_count * detour_limit
      and every other: Reviewer { 0 <= @between(reviewer, other).weight <= result }
  }

  @pairs[Int(reviewer)].sum(evidence => evidence.weight)
}

spec fn can_combine(
  direct: Evidence,
  first: Evidence,
  second: Evidence,
  via_weight: Int,
  limit: Int,
) -> Bool {
  direct.is_within(limit)
    and first.is_within(limit)
    and second.is_within(limit)
    and 0 < via_weight <= reviewer_count * limit
}

// Adds to the direct evidence what two steps through a go-between say. It's all multiplied by the
// go-between's whole weight, which saves dividing by that.
fn Evidence.with_detour(self, first: Evidence, second: Evidence, via_weight: Int) -> Evidence {
  proved require can_combine(self, first, second, via_weight, detour_limit)
  claim never panics
  claim result.is_within(final_limit)
  claim if can_combine(self, first, second, via_weight, direct_limit) {
    result.is_within(detour_limit)
  }

  claim (result.weight > 0) == (@weight > 0 or (first.weight > 0 and second.weight > 0))

  Evidence {
    weight: @weight * via_weight + first.weight * second.weight,
    total: @total * via_weight + first.total * second.weight + first.weight * second.total,
  }
}

// Takes a reviewer out, and keeps what their shared files say about the others.
fn Comparisons.without(self, via: Reviewer) -> Comparisons {
  proved require @are_within(detour_limit)
  claim never panics
  claim result.are_within(final_limit)
  claim if @are_within(direct_limit) { result.are_within(detour_limit) }

  claim if @weight_of(via) > 0 {
    every a: Reviewer {
      every b: Reviewer { result.between(a, b) == @bypass(a, via, b, @weight_of(via)) }
    }
  }

  // No chain between the others is broken.
  claim every a: Reviewer {
    every b: Reviewer {
      if a != b
          and a != via
          and b != via
          and (@connect(a, b) or (@connect(a, via) and @connect(via, b))) {
        result.connect(a, b)
      }
    }
  }

  via_weight = @weight_of(via)
  if via_weight == 0 { return self }
  Comparisons {
    pairs: Reviewer.all.map(a => Reviewer.all.map(b => @bypass(a, via, b, via_weight))),
  }
}

fn Comparisons.bypass(self, a: Reviewer, via: Reviewer, b: Reviewer, via_weight: Int) -> Evidence {
  proved require @are_within(detour_limit) and 0 < via_weight <= reviewer_count * detour_limit
  claim result.is_within(final_limit)
  claim if @are_within(direct_limit) and via_weight <= reviewer_count * direct_limit {
    result.is_within(detour_limit)
  }

  if a == b or a == via or b == via { return Evidence {} }
  @between(a, b).with_detour(@between(a, via), @between(via, b), via_weight)
}

fn other_two(a: Reviewer, b: Reviewer) -> (Reviewer, Reviewer) {
  proved require a != b
  claim never panics
  claim every reviewer: Reviewer {
    (reviewer == result.0 or reviewer == result.1) == (reviewer != a and reviewer != b)
  }

  others = Reviewer.all.filter(reviewer => reviewer != a and reviewer != b)
  (others[0], others[1])
}

// What the whole sheet says about two reviewers. A chain between them gives it some weight.
fn all_evidence(sheet: Sheet, a: Reviewer, b: Reviewer) -> Evidence {
  proved require a != b
  claim never panics
  claim result.is_within(final_limit)
  claim if are_linked(sheet, a, b) { result.weight > 0 }

  (c, d) = other_two(a, b)
  Comparisons(sheet).without(c).without(d).between(a, b)
}

fn Evidence.gap(self) -> Tenths {
  proved require @is_within(final_limit) and @weight > 0
  claim never panics
  claim result.abs() <= gap_limit

  divide_rounded(10 * @total, @weight)
}

// How much harsher a is than b. Returns none if no chain of shared files joins them, since every
// answer would then fit the scores equally well.
pub fn harshness_gap(sheet: Sheet, a: Reviewer, b: Reviewer) -> Tenths? {
  claim never panics
  claim terminates
  claim (result is not none) == are_linked(sheet, a, b)
  claim if result is some(gap) { gap.abs() <= gap_limit }

  if not are_linked(sheet, a, b) { return none }
  if a == b { return 0 }
  all_evidence(sheet, a, b).gap()
}
