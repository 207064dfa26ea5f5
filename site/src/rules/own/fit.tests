import random
import ./examples { Entry, random_sheet, sheet_of }
import ./groups { groups }

// The slow way is to guess merits from corrections, and corrections from merits, until they settle.
fn settled_corrections(sheet: OwnSheet) -> List<F64> {
  size = sheet.reviewers.size
  var added = List.filled(size, 0.0), counts = List.filled(size, 0.0)
  for _ in 0..3000 {
    var shortfalls = List.filled(size, 0.0)
    counts.fill(0.0)
    for file in sheet.applicants {
      merit = slow_average(file, added)
      for at, cell in file.scores {
        shortfalls[at] += merit - F64(cell else continue)
        counts[at] += 1.0
      }
    }

    before = replace(edit added, List.filled_by(size, at => shortfalls[at] / max(counts[at], 1.0)))
    if every at in 0..size { (added[at] - before[at]).abs() < 1e-7 } { break }
  }

  center = added.sum() / F64(counts.count(count => count > 0.0))
  added.map(amount => amount - center)
}

fn slow_average(file: Applicant, added: [F64]) -> F64 {
  var total = 0.0, count = 0.0
  for at, cell in file.scores {
    score = cell else continue
    total += F64(score) + added[at]
    count += 1.0
  }

  total / count
}

// In hundredths, so rounding alone accounts for a half.
fn worst_error(sheet: OwnSheet) -> F64 {
  (fit, settled) = (solve(equations(sheet)), settled_corrections(sheet))
  var worst = 0.0
  for reviewer in sheet.scorers() {
    worst = max(worst, (F64(fit.correction(reviewer)) - settled[reviewer]).abs())
  }

  for file in sheet.applicants.filter(file => file.reader_count() > 0) {
    worst = max(worst, (F64(fit.corrected_average(file)) - slow_average(file, settled)).abs())
  }

  worst
}

test "corrections and scores are the least-squares fit" (entries: List<Entry>) {
  set_time_limit(120s)
  sheet = sheet_of(entries)
  if groups(sheet).size == 1 { expect worst_error(sheet) <= 0.501 }
}

test "the largest sheets get the least-squares fit, whose corrections add up to exactly zero" {
  set_time_limit(120s)
  var rng = random.new(1)
  sheet = random_sheet(edit rng, 12, 300, each(2, 5, 40))
  expect groups(sheet).size == 1 and worst_error(sheet) <= 0.501
  var total = Integer.from_int(0)
  for numerator in solve(equations(sheet)).numerators { total = total.add(numerator) }
  expect total.is_zero()
}

test "half a hundredth goes away from zero, and only in the final figure" {
  sheet = sheet_of([(0, 0, 0), (1, 0, 1), (0, 1, 100), (1, 2, 100), (1, 3, 0)])
  fit = solve(equations(sheet))
  expect fit.correction(0) == 1 and fit.correction(1) == -1

  // Adding the rounded correction would give the third 99.
  expect sheet.applicants[..4].map(file => fit.corrected_average(file)) == [1, 101, 100, -1]
}
