// Reads the text that a committee types or pastes.
import unicode
import ./files { Files }
import ./names { name_key, plain_spelling }
import ./scores { Applicant, OwnSheet, Score, max_applicants, max_reviewers, min_reviewers }

pub type Problem =
  | unnamed_reviewer
  | reviewer_twice(name: Text)
  | summary_column(name: Text)
  | score_as_reviewer(name: Text)
  | too_few_reviewers
  | too_many_reviewers
  | tabs_under_commas
  | commas_under_tabs
  | unnamed_applicant
  | summary_line(name: Text)
  | too_many_applicants
  | bad_score(cell: Text, applicant: Text, reviewer: Text)
  | stray_score(cell: Text, applicant: Text)
  | two_scores(earlier: Score, later: Score, applicant: Text, reviewer: Text)

// `line` counts from 1, and counts blank lines too.
pub data Mistake { line: Int, problem: Problem }

// Returns none if every line is blank.
pub fn parse_sheet(text: Str) -> OwnSheet? fails Mistake {
  lines = text.lines()
  top = try lines.find_where(line => not cells_of(line, separator_in(line)).is_empty())
  separator = separator_in(lines[top])
  first_line = cells_of(lines[top], separator)
  reviewers = parse_reviewers(first_line) catch problem { fail Mistake { line: top + 1, problem } }

  var files = Files(), lines_read = 0
  for at in top + 1..lines.size {
    cells = cells_of(lines[at], separator)
    if cells.is_empty() { continue }
    line = at + 1
    check_separator(lines[at], separator) catch problem { fail Mistake { line, problem } }
    lines_read += 1
    if repeats(cells, first_line) { continue }

    // A line with no name counts as a new applicant only while every line has been one.
    is_new = if cells[0].is_empty() {
      lines_read == files.size() + 1
    } else {
      files.named(cells[0]) is none
    }

    if is_new and is_summary(cells[0]) { fail Mistake { line, problem: :summary_line(cells[0]) } }
    if is_new and files.size() == max_applicants {
      fail Mistake { line, problem: :too_many_applicants }
    }

    enter_line(edit files, cells, reviewers) catch problem { fail Mistake { line, problem } }
  }

  OwnSheet { reviewers, applicants: files.applicants(), spread: files.spread.keys() }
}

fn separator_in(line: Str) -> Str {
  if line.has('\t') { "\t" } else { "," }
}

// Split by the wrong separator, a line would be one long name, and its scores would be lost.
fn check_separator(line: Str, separator: Str) fails Problem {
  if separator_in(line) == separator { return }
  if separator == "," { fail Problem.tabs_under_commas }

  // Under tabs, a comma with no digit after it is part of a name, as in "Lee, Jo".
  (_, some(after_comma)) = line.cut(',') else return
  if after_comma.bytes.any(byte => byte.is_digit()) { fail Problem.commas_under_tabs }
}

// Blank cells at the end of a line are the same as missing ones, so a blank line has no cells.
fn cells_of(line: Str, separator: Str) -> List<Text> {
  var cells = List<Text>()
  for cell in line.split_text(separator) { cells.push(unicode.trim(cell)) }
  while cells.last() == "" { _ = cells.pop() }
  cells
}

fn repeats(cells: [Text], first_line: [Text]) -> Bool {
  cells.first() == first_line.first()
    and cells.map(cell => plain_spelling(cell)) == first_line.map(cell => plain_spelling(cell))
}

// A spreadsheet's averages or totals would join reviewers who share no file.
fn is_summary(name: Str) -> Bool {
  key = name_key(name)
  (key.strip_suffix(" score") else key) is "average" | "avg" | "mean" | "median" | "total"
}

fn parse_reviewers(cells: [Text]) -> List<Text> fails Problem {
  require not cells.is_empty()

  // These come first, since they may be why names are too few, too many, blank or repeated.
  for name in cells[1..] {
    if parse_score(name) is not none { fail Problem.score_as_reviewer(name) }
    if is_summary(name) { fail Problem.summary_column(name) }
  }

  if cells.size - 1 < min_reviewers { fail Problem.too_few_reviewers }
  if cells.size - 1 > max_reviewers { fail Problem.too_many_reviewers }
  var seen = Set<Text>()
  for name in cells[1..] {
    if name.is_empty() { fail Problem.unnamed_reviewer }
    if not seen.add(name_key(name)) { fail Problem.reviewer_twice(name) }
  }

  copy cells[1..]
}

fn enter_line(edit files: Files, cells: [Text], reviewers: [Text]) fails Problem {
  require not cells.is_empty()

  if cells[0].is_empty() { fail Problem.unnamed_applicant }
  name = files.named(cells[0])?.name else cells[0]
  var scores = List<Score?>.filled(reviewers.size, none)
  for column, cell in cells[1..] {
    if cell.is_empty() { continue }
    reviewer = reviewers.get(column) else fail Problem.stray_score(cell, name)
    score = parse_score(cell) else fail Problem.bad_score(cell, name, reviewer)
    scores[column] = score
  }

  files.enter(Applicant { name, scores }) catch clash {
    fail Problem.two_scores(clash.earlier, clash.later, name, reviewers[clash.reviewer])
  }
}

fn parse_score(cell: Str) -> Score? {
  (whole, after_point) = cell.cut('.')
  decimals = after_point else ""
  if decimals.size > 2 or (whole.is_empty() and decimals.is_empty()) { return none }
  Score.of(try "{whole}{decimals.pad_end(2, fill: '0')}".parse_digits(10))
}
