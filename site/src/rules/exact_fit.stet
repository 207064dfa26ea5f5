// Proves that the fit can find the truth.
part of overlaps

// Harshness is the only reason why two readers of this file differ.
pub spec fn is_explained(row: [Score?], harshness: [Int]) -> Bool {
  row.size == reviewer_count and harshness.size == reviewer_count and every a: Reviewer {
    every b: Reviewer {
      if (row[Int(a)], row[Int(b)]) is (some(first), some(second)) {
        second - first == true_gap(harshness, a, b)
      }
    }
  }
}

pub spec fn true_gap(harshness: [Int], a: Reviewer, b: Reviewer) -> Int {
  require harshness.size == reviewer_count

  harshness[Int(a)] - harshness[Int(b)]
}

spec fn Evidence.says(self, gap: Int) -> Bool {
  opaque

  @total == @weight * gap
}

spec fn Comparisons.agree_with(self, harshness: [Int]) -> Bool {
  harshness.size == reviewer_count and every a: Reviewer {
    every b: Reviewer { @between(a, b).says(true_gap(harshness, a, b)) }
  }
}

proof fn files_agree(rows: [List<Score?>], harshness: [Int], a: Reviewer, b: Reviewer) {
  require harshness.size == reviewer_count and every row in rows { is_explained(row, harshness) }
  claim rows.sum(row => file_evidence(row, a, b).total)
    == rows.sum(row => file_evidence(row, a, b).weight) * true_gap(harshness, a, b)

  if not rows.is_empty() { files_agree(rows[..rows.size - 1], harshness, a, b) }
}

proof fn detour_agrees(
  direct: Evidence,
  first: Evidence,
  second: Evidence,
  via_weight: Int,
  first_gap: Int,
  second_gap: Int,
) {
  require can_combine(direct, first, second, via_weight, detour_limit)
  require first.says(first_gap) and second.says(second_gap) and direct.says(first_gap + second_gap)
  claim direct.with_detour(first, second, via_weight).says(first_gap + second_gap)
}

proof fn bypass_agrees(
  all: Comparisons,
  harshness: [Int],
  a: Reviewer,
  via: Reviewer,
  b: Reviewer,
  via_weight: Int,
) {
  require all.are_within(detour_limit) and 0 < via_weight <= reviewer_count * detour_limit
  require all.agree_with(harshness)
  claim all.bypass(a, via, b, via_weight).says(true_gap(harshness, a, b))

  detour_agrees(
    all.between(a, b),
    all.between(a, via),
    all.between(via, b),
    via_weight,
    true_gap(harshness, a, via),
    true_gap(harshness, via, b),
  )
}

proof fn rest_agree(all: Comparisons, harshness: [Int], via: Reviewer) {
  require all.are_within(detour_limit) and all.agree_with(harshness)
  claim all.without(via).agree_with(harshness)

  rest = all.without(via)
  via_weight = all.weight_of(via)
  if via_weight == 0 { return }
  prove every a: Reviewer {
    every b: Reviewer { rest.between(a, b).says(true_gap(harshness, a, b)) }
  } by {
    bypass_agrees(all, harshness, a, via, b, via_weight)
  }
}

proof fn nothing_is_rounded(evidence: Evidence, gap: Int) {
  require evidence.is_within(final_limit) and evidence.weight > 0 and evidence.says(gap)
  claim evidence.gap() == 10 * gap
}

// If reviewers differ only in harshness, any estimate is exactly right, whoever has the best files.
pub proof fn gap_is_exact(sheet: Sheet, harshness: [Int], a: Reviewer, b: Reviewer) {
  require harshness.size == reviewer_count
  require every row in sheet.rows { is_explained(row, harshness) }
  claim if harshness_gap(sheet, a, b) is some(gap) { gap == 10 * true_gap(harshness, a, b) }

  if a != b {
    (c, d) = other_two(a, b)
    prove every x: Reviewer {
      every y: Reviewer { direct_evidence(sheet, x, y).says(true_gap(harshness, x, y)) }
    } by {
      files_agree(sheet.rows, harshness, x, y)
    }

    rest_agree(Comparisons(sheet), harshness, c)
    rest_agree(Comparisons(sheet).without(c), harshness, d)
    if are_linked(sheet, a, b) {
      nothing_is_rounded(all_evidence(sheet, a, b), true_gap(harshness, a, b))
    }
  }
}
