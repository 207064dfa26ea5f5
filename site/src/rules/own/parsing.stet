// Reads the text that a committee types or pastes.
import unicode
import ./files { Files, Line }
import ./names { name_key, plain_spelling }
import ./scores { OwnSheet, OwnScore, max_applicants, max_reviewers, min_reviewers }

pub type Problem =
  | unnamed_reviewer
  | reviewer_twice(name: Text)
  | summary_column(name: Text)
  | score_as_reviewer(name: Text)
  | too_few_reviewers
  | too_many_reviewers
  | tabs_under_commas
  | commas_under_tabs
  | unnamed_applicant
  | summary_line(name: Text)
  | too_many_applicants
  | bad_score(cell: Text, applicant: Text, reviewer: Text)
  | stray_score(cell: Text, applicant: Text)
  | two_scores(earlier: OwnScore, later: OwnScore, applicant: Text, reviewer: Text)

// `line` counts from 1, and counts blank lines too.
pub data Mistake { line: Int, problem: Problem }

table Separator | text: Str {
  comma         | ","
  tab           | "\t"
}

// The first line that isn't blank, which says how to read the others.
data FirstLine { separator: Separator, heading: Text, reviewers: List<Text> }

// Returns none if every line is blank. Only the first bad line is refused, and only for the first
// mistake that `parse_first_line` or `enter_line` comes to.
pub fn parse_sheet(text: Str) -> OwnSheet? fails Mistake {
  lines = text.lines()
  top = try lines.find_where(line => not is_blank(line, separator_in(line)))
  first = parse_first_line(lines[top]) catch problem { fail Mistake { line: top + 1, problem } }
  var files = Files()
  for at in top + 1..lines.size {
    enter_line(edit files, lines[at], first, lines[top + 1..at]) catch problem {
      fail Mistake { line: at + 1, problem }
    }
  }

  OwnSheet {
    reviewers: first.reviewers,
    applicants: files.applicants(),
    spread: files.spread.keys(),
  }
}

fn parse_first_line(line: Str) -> FirstLine fails Problem {
  require not is_blank(line, separator_in(line))

  separator = separator_in(line)
  cells = cells_of(line, separator)
  reviewers = cells[1..]

  // These come first, since they may be why names are too few, too many, blank or repeated.
  for name in reviewers {
    if parse_score(name) is not none { fail Problem.score_as_reviewer(name) }
    if is_summary(name) { fail Problem.summary_column(name) }
  }

  if reviewers.size < min_reviewers { fail Problem.too_few_reviewers }
  if reviewers.size > max_reviewers { fail Problem.too_many_reviewers }
  var seen = Set<Text>()
  for name in reviewers {
    if name.is_empty() { fail Problem.unnamed_reviewer }
    if not seen.add(name_key(name)) { fail Problem.reviewer_twice(name) }
  }

  FirstLine { separator, heading: cells[0], reviewers }
}

// Skips, refuses or enters a later line. Every refusal of one is here, in order. `earlier` has the
// lines between it and the first.
fn enter_line(edit files: Files, line: Str, first: FirstLine, earlier: [Str]) fails Problem {
  cells = cells_of(line, first.separator)
  if cells.is_empty() { return }

  // 1. The separator. Split by the wrong one, a line would be one long name, and lose its scores.
  match (first.separator, separator_in(line)) {
    (:comma, :tab) => fail Problem.tabs_under_commas
    (:tab, :comma) if has_digit_after_comma(line) => fail Problem.commas_under_tabs
    else => {}
  }

  // Each stacked copy begins with the first line again. Its heading may be blank, or "Total", so
  // it's skipped before that's taken for a name.
  if first.is_repeated_by(cells) { return }

  // 2. A missing name. If every line so far has been a new applicant's, so is this taken to be, and
  // after 300 a name wouldn't mend it. Once anything has been repeated, it may be for one of them.
  if cells[0].is_empty() {
    if is_one_full_copy(earlier, first.separator, files) { fail Problem.too_many_applicants }
    fail Problem.unnamed_applicant
  }

  // 3. A new name. A known one wasn't a summary's when it was new, and asking again on each line of
  // twelve copies would only be slow.
  known_name = files.named(cells[0])?.name
  name = known_name else cells[0]
  if known_name is none {
    if is_summary(name) { fail Problem.summary_line(name) }
    if files.size() == max_applicants { fail Problem.too_many_applicants }
  }

  // 4. The scores, from the left.
  var scores = List<OwnScore?>.filled(first.reviewers.size, none)
  for column, cell in cells[1..] {
    if cell.is_empty() { continue }
    reviewer = first.reviewers.get(column) else fail Problem.stray_score(cell, name)
    score = parse_score(cell) else fail Problem.bad_score(cell, name, reviewer)
    scores[column] = score
  }

  // 5. A score that differs from the same reviewer's on an earlier line.
  files.enter(Line { name, scores }) catch clash {
    fail Problem.two_scores(clash.earlier, clash.later, name, first.reviewers[clash.reviewer])
  }
}

fn separator_in(line: Str) -> Separator {
  if line.has('\t') { :tab } else { :comma }
}

// Blank cells at the end of a line are the same as missing ones, so a blank line has no cells.
fn cells_of(line: Str, separator: Separator) -> List<Text> {
  var cells = List<Text>()
  for cell in line.split_text(separator.text) { cells.push(unicode.trim(cell)) }
  while cells.last() == "" { _ = cells.pop() }
  cells
}

fn is_blank(line: Str, separator: Separator) -> Bool { cells_of(line, separator).is_empty() }

// Under tabs, a comma with no digit after it is part of a name, as in "Lee, Jo".
fn has_digit_after_comma(line: Str) -> Bool {
  (_, some(after_comma)) = line.cut(',') else return false
  after_comma.bytes.any(byte => byte.is_digit())
}

// The heading has to match exactly, which also rules out most lines before any name is respelled.
// The reviewers' spaces and apostrophes may differ as any name's may, but not their capitals.
fn FirstLine.is_repeated_by(self, cells: [Text]) -> Bool {
  cells.first() == @heading
    and cells[1..].map(name => plain_spelling(name)) == @reviewers.map(name => plain_spelling(name))
}

// Whether these lines gave 300 applicants one line each, and didn't repeat the first line.
fn is_one_full_copy(lines: [Str], separator: Separator, files: Files) -> Bool {
  files.size() == max_applicants
    and lines.count(line => not is_blank(line, separator)) == max_applicants
}

// A spreadsheet's averages or totals would join reviewers who share no file.
fn is_summary(name: Str) -> Bool {
  key = name_key(name)
  (key.strip_suffix(" score") else key) is "average" | "avg" | "mean" | "median" | "total"
}

fn parse_score(cell: Str) -> OwnScore? {
  (whole, after_point) = cell.cut('.')
  decimals = after_point else ""
  if decimals.size > 2 or (whole.is_empty() and decimals.is_empty()) { return none }
  OwnScore.of(try "{whole}{decimals.pad_end(2, fill: '0')}".parse_digits(10))
}
