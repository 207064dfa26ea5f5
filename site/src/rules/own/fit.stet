// The least-squares corrections for a real committee. It's the same fit as the desk's, but with
// twelve reviewers its fractions outgrow an Int, and they stay exact until a figure is asked for.
import big { Integer }
import ./joins { are_all_joined }
import ./scores { Applicant, Hundredths, OwnSheet, max_reviewers }

// Any number of readers divides this, so it clears the fractions from a file's average.
const whole = 27_720

expect every readers in 1..=max_reviewers { whole % readers == 0 }

// A reviewer's correction is their numerator over the denominator, in hundredths.
pub type Fit { numerators: List<Integer>, denominator: Integer }

pub fn Fit.new(sheet: OwnSheet) -> Fit {
  proved require are_all_joined(sheet.applicants, sheet.scorers())

  solve(equations(sheet))
}

pub fn Fit.correction(self, reviewer: Int) -> Hundredths {
  rounded(@numerators[reviewer], @denominator)
}

pub fn Fit.corrected_average(self, file: Applicant) -> Hundredths {
  require file.reader_count() > 0

  var total = @denominator.mul_int(file.total())
  for reader in file.readers() { total = total.add(@numerators[reader]) }
  rounded(total, @denominator.mul_int(file.reader_count()))
}

// Halves go away from zero.
fn rounded(total: Integer, count: Integer) -> Hundredths {
  total.div_rounded(count, :half_up)?.to_int() else panic("a chain gives the fit one answer")
}

// A reviewer's equation has a factor for each correction, and then what they add up to.
// It says that the reviewer's corrected scores are, in all, no higher or lower than their files'
// corrected averages. Adding 1 to every factor also makes the corrections add up to zero.
fn equation(sheet: OwnSheet, reviewer: Int) -> List<Int> {
  proved require 0 <= reviewer < sheet.reviewers.size
  claim never panics

  List.filled_by(sheet.reviewers.size + 1, column => term(sheet, reviewer, column))
}

fn equations(sheet: OwnSheet) -> List<List<Int>> {
  claim never panics
  claim result.size == sheet.reviewers.size
  claim every reviewer, row in result { row == equation(sheet, reviewer) }

  List.filled_by(sheet.reviewers.size, reviewer => equation(sheet, reviewer))
}

fn term(sheet: OwnSheet, reviewer: Int, column: Int) -> Int {
  proved require 0 <= reviewer < sheet.reviewers.size
  claim never panics

  files = sheet.applicants

  // Someone with no scores is held at zero, where they affect nobody.
  if not files.any(file => file.is_read_by(reviewer)) { return Int(column == reviewer) }
  if column == sheet.reviewers.size { return files.sum(file => shortfall(file, reviewer)) }
  1 + files.sum(file => factor(file, reviewer, column))
}

// How far the other's correction lifts the reviewer's score above the file's average.
fn factor(file: Applicant, reviewer: Int, other: Int) -> Int {
  claim never panics
  claim result.abs() <= whole

  if not file.is_read_by(reviewer) or not file.is_read_by(other) { return 0 }
  (if other == reviewer { whole } else { 0 }) - whole / file.reader_count()
}

// How far the reviewer's raw score is below the file's raw average.
fn shortfall(file: Applicant, reviewer: Int) -> Int {
  claim never panics
  claim result.abs() <= whole * max_reviewers * 10_000

  some(some(score)) = file.scores.get(reviewer) else return 0
  whole / file.reader_count() * file.total() - whole * score
}

// Bareiss's elimination, in which every division is exact. With a chain no pivot is zero, and the
// last one is the denominator of every answer.
fn solve(system: [List<Int>]) -> Fit {
  var rows = system.map(row => row.map(n => Integer.from_int(n)))
  var previous = Integer.from_int(1)
  for step in 0..system.size {
    pivot_row = copy rows[step]
    pivot = pivot_row[step]
    for at in 0..system.size {
      if at == step { continue }
      row = copy rows[at]
      rows[at] = List.filled_by(row.size, column => {
        crossed = row[column].mul(pivot).sub(pivot_row[column].mul(row[step]))
        crossed.div_rem_truncated(previous)?.quotient else panic("a chain gives the fit one answer")
      })
    }

    previous = pivot
  }

  Fit { numerators: rows.map(row => row[system.size]), denominator: previous }
}

pub proof fn fit_ignores_applicant_order(a: OwnSheet, b: OwnSheet) {
  require a.reviewers == b.reviewers and is_permutation(a.applicants, b.applicants)
  require are_all_joined(a.applicants, a.scorers()) and are_all_joined(b.applicants, b.scorers())
  require Fit(a) returns _ and Fit(b) returns _
  claim Fit(a) == Fit(b)

  prove every reviewer in 0..a.reviewers.size, column in 0..=a.reviewers.size {
    term(a, reviewer, column) == term(b, reviewer, column)
  }

  prove equations(a) == equations(b)
}
