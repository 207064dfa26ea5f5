// The tests of how lines are put together are in files.tests, and those of names in names.tests.
import random { Rng }
import ./examples { Column, Entry, Index, mistake_in, round_robin, sheet_of, stacked, typed }
import ./names { respelled }
import ./scores { Applicant }

// Lines and cells

test "a sheet reads back as it was typed" (entries: List<Entry>) {
  sheet = sheet_of(entries)
  for separator in [",", "\t", " , "] { expect parse_sheet(typed(sheet, separator)) == sheet }
}

test "a blank box has no sheet, and no mistake" {
  expect parse_sheet(each("", " \n\n", ", ,\n\t\t")) is none
}

test "spaces, blank lines and blank cells at the end are ignored" {
  expect parse_sheet("Name , Ash ,\u{a0}Birch,,\r\n , ,\r\n Ann Lee , 0 , ,,,\r\n\r\n")
    == OwnSheet {
      reviewers: ["Ash", "Birch"],
      applicants: [Applicant { name: "Ann Lee", scores: [0, none] }],
    }
}

test "quotes don't keep a comma inside a cell" {
  expect mistake_in("Name,Ash,Birch\n\"Lee, Jo\",3") == (2, :bad_score("Jo\"", "\"Lee", "Ash"))
}

// Scores

test parse_score {
  "0"                       => 0
  "100"                     => 10_000
  "100.00"                  => 10_000
  "3.5"                     => 350
  "3.05"                    => 305
  "007"                     => 700
  ".5"                      => 50
  "3."                      => 300
  "100.01"                  => none
  "3.125"                   => none
  "3.120"                   => none
  "."                       => none
  "1.2."                    => none
  "-0"                      => none
  "+3"                      => none
  "3.-1"                    => none
  "1e1"                     => none
  "3,5"                     => none
  "3 5"                     => none
  "1_0"                     => none
  "99999999999999999999999" => none
}

test "a bad score is refused, with its reviewer and its applicant as first spelled" {
  top = "Name,Ash,Birch\n"
  expect mistake_in(top + "Ann,3,n/a") == (2, :bad_score("n/a", "Ann", "Birch"))
  expect mistake_in(top + "Ann,100.5") == (2, :bad_score("100.5", "Ann", "Ash"))
  expect mistake_in(top + "Ann,3.125") == (2, :bad_score("3.125", "Ann", "Ash"))
  expect mistake_in(top + "Ann,3\nANN,4,x") == (3, :bad_score("x", "Ann", "Birch"))
}

test "a score under no reviewer is refused" {
  expect mistake_in(each("Name,Ash,Birch\nAnn,3,4,5", "Name,Ash,Birch,\nAnn,3,4,,5"))
    == (2, :stray_score("5", "Ann"))
}

// The first line

test "the first line has a heading, and then 2 to 12 reviewers who each have a name" {
  expect mistake_in("Name") == (1, :too_few_reviewers)
  expect mistake_in("\n,,\nName,Ash,") == (3, :too_few_reviewers)
  expect mistake_in("Name,a,b,c,d,e,f,g,h,i,j,k,l,m") == (1, :too_many_reviewers)
  expect mistake_in("Name,Ash,,Birch") == (1, :unnamed_reviewer)
}

test "the heading, a reviewer and an applicant may have the same name" {
  expect mistake_in("Ash,Ash,Birch\nAsh,3") is none
}

test "an applicant's line is never taken for the first line" (scores: [OwnScore?; 3]) {
  file = Applicant { name: "Ann", scores: scores.map(score => score) }
  sheet = OwnSheet { reviewers: ["Ash", "Birch", "Cedar"], applicants: [file] }
  for separator in [",", "\t"] {
    expect mistake_in(typed(sheet, separator).lines()[1])?.0 == 1
  }
}

test "a first line is never taken for an applicant's, under another heading" {
  names: List<Text> = ["Ash", "R1", "0", "1", "07", "2.5", ".5", "3.", "100", "101", "1.125", "-1"]
  reviewers = "{names[each(0..names.size)]},{names[each(0..names.size)]}"
  expect mistake_in("Name,{reviewers}\nAnn,3,4\nApplicant,{reviewers}") is not none
}

test "a missing first line is named as one, even where it makes another mistake" {
  expect mistake_in(each("Ann,5", "Ann,,5,4", "Ann,5,5", "Ann,n/a,5", "Name,5,2\nName,5,2"))
    == (1, :score_as_reviewer("5"))
}

// Repeats of the first line

test "the first line is ignored when it comes again, but counts in the line numbers" {
  again = each("Name,Ash,Birch", " Name , Ash,Birch,,", "\u{feff}Name,Ash,Birch\r")
  expect parse_sheet("Name,Ash,Birch\nAnn,3\n{again}\nBen,,4")
    == parse_sheet("Name,Ash,Birch\nAnn,3\nBen,,4")
  expect mistake_in("Name,Ash,Birch\nAnn,3\n{again}\nBen,x") == (4, :bad_score("x", "Ben", "Ash"))
}

test "a repeat is ignored even with a blank heading, numbered reviewers or a full sheet" {
  twice = each("\tAsh\tBirch\n\tAsh\tBirch\t", "Name,101,102\nName,101,102")
  expect parse_sheet(twice)?.applicants == []
  full = round_robin(300)
  expect parse_sheet("{full}\n{full.lines()[0]}") == parse_sheet(full)
}

test "a line that's only like the first is read as an applicant's" {
  top = "Name,Ash,Birch\nAnn,3\n"
  expect mistake_in(top + "Name,Birch,Ash") == (3, :bad_score("Birch", "Name", "Ash"))
  expect mistake_in(top + "Name,ash,Birch") == (3, :bad_score("ash", "Name", "Ash"))
  expect mistake_in(top + "Na\u{200b}me,Ash,Birch") == (3, :bad_score("Ash", "Na\u{200b}me", "Ash"))
  expect mistake_in(top + "Who,Ash,Birch") == (3, :bad_score("Ash", "Who", "Ash"))
  expect mistake_in(top + each("Name,Ash", "Name,Ash,Birch,Cedar"))
    == (3, :bad_score("Ash", "Name", "Ash"))
}

// Separators

test "the first line alone chooses between tabs and commas" {
  expect parse_sheet("\n\tAsh\tBirch\nLee, Jo\t60\t70\nRoy\t\t72") == OwnSheet {
    reviewers: ["Ash", "Birch"],
    applicants: [
      Applicant { name: "Lee, Jo", scores: [6000, 7000] },
      Applicant { name: "Roy", scores: [none, 7200] },
    ],
  }

  expect mistake_in(",Ash,Birch\nAnn\t3") == (2, :tabs_under_commas)
}

test "under commas, a line with a tab is refused unless it's blank" {
  top = "Name,Ash,Birch\n"
  expect mistake_in(top + each("Ann\t", "\tAnn,3", "Ann,3\t", "Name,Ash,Birch\t"))
    == (2, :tabs_under_commas)
  expect parse_sheet(top + each("\t\t", " \t ", ",\t,"))?.applicants == []
}

test "under tabs, a line with none is refused just if it has a digit after a comma" {
  top = "Name\tAsh\tBirch\n"
  expect mistake_in(top + each("Ann,0", "Ann,,.5", "Ann,3,", "Roy, Al 2", ",R1,R2"))
    == (2, :commas_under_tabs)
  unread = each("Lee, Jo", "17", "17, Jo", "Ann,,", "Roy, Al 2\t")
  expect parse_sheet(top + unread)?.applicants
    == [Applicant { name: unread.trim(), scores: [none, none] }]
}

test "a stacked copy's scores are counted or refused, whichever separator each copy has" (
  entries: List<Entry>,
  with_tabs: List<Column>,
) {
  // With digits in the reviewers' names, a copy's first line would give it away.
  sheet = OwnSheet {
    ..sheet_of(entries),
    reviewers: ["Ash", "Birch", "Cedar", "Elm", "Fir", "Oak"],
  }

  lines = stacked(sheet).lines()
  has_tabs = List.filled_by(lines.size, at => {
    with_tabs.any(column => column == at / (sheet.applicants.size + 1))
  })

  text = List
    .filled_by(lines.size, at => lines[at].replace(",", if has_tabs[at] { "\t" } else { "," }))
    .join("\n")
  found = parse_sheet(text) catch mistake {
    expect has_tabs[mistake.line - 1] != has_tabs[0]
    return
  }

  expect found?.applicants.filter(file => file.reader_count() > 0)
    == sheet.applicants.filter(file => file.reader_count() > 0)
}

// Averages and totals

fn in_any_capitals(name: Str, edit rng: Rng) -> Text {
  var text = ""
  for letter in name.chars {
    text.push_char(if rng.below(2) == 0 { unicode.upper_char(letter) } else { letter })
  }

  text
}

fn summary_label(edit rng: Rng) -> Text {
  word = ["average", "avg", "mean", "median", "total"][rng.below(5)]
  in_any_capitals(word + ["", " score"][rng.below(2)], edit rng)
}

test "a summary is never read as a reviewer or an applicant, wherever it is" (
  entries: List<Entry>,
  column: Column,
  index: Index,
  seed: u32,
) {
  var rng = random.new(seed)
  var with_column = sheet_of(entries), with_line = sheet_of(entries)
  with_column.reviewers[column] = summary_label(edit rng)
  with_line.applicants[index].name = summary_label(edit rng)
  for separator in [",", "\t"] {
    expect mistake_in(typed(with_column, separator))?.0 == 1
    expect mistake_in(typed(with_line, separator))?.0 == index + 2
  }
}

test "a summary is refused however it's spaced" (seed: u32) {
  var rng = random.new(seed)
  label = respelled(summary_label(edit rng), edit rng)
  expect mistake_in("Name,Ash,{label}") == (1, :summary_column(label))
  expect mistake_in("Name,Ash,Birch\n{label},3,4") == (2, :summary_line(label))
}

test "a summary is named as one, even where it makes another mistake" {
  expect mistake_in(each("Name,Ash,Birch,,Avg", "Name,a,b,c,d,e,f,g,h,i,j,k,l,Avg"))
    == (1, :summary_column("Avg"))
  expect mistake_in("Name,Ash,Birch\n{each("Total,150", "Total,3.333", "Total")}")
    == (2, :summary_line("Total"))
  expect mistake_in("{round_robin(300)}\nTotal,1") == (302, :summary_line("Total"))
}

test "a summary's label may be the heading of every copy, or part of a longer name" (
  entries: List<Entry>,
  column: Column,
  index: Index,
  seed: u32,
) {
  var rng = random.new(seed)
  label = summary_label(edit rng)
  name = ["{label}s", "{label} Lee", "Jo {label}", "{label} score 2", "{label}score"][rng.below(5)]
  var sheet = sheet_of(entries)
  sheet.reviewers[column] = name
  sheet.applicants[index].name = name
  found = parse_sheet(stacked(sheet).replace("Name,", "{label},")) else panic("blank")
  expect found.reviewers == sheet.reviewers and found.applicants == sheet.applicants
}

// The limit of 300 applicants, and missing names

test "300 applicants are read, and one more is refused" {
  expect parse_sheet(round_robin(300) + "\n\n,,")?.applicants.size == 300
  expect mistake_in(round_robin(301)) == (302, :too_many_applicants)
}

test "the limit is on applicants, however many lines they take" {
  set_time_limit(120s)
  sheet = parse_sheet(round_robin(300)) else panic("blank")
  copies = stacked(sheet)
  expect parse_sheet(copies)?.applicants == sheet.applicants
  expect mistake_in("{copies}\nA301") == (3613, :too_many_applicants)
}

test "a line with scores and no name is refused" {
  expect mistake_in("Name,Ash,Birch\n,3,4") == (2, :unnamed_applicant)
}

test "after 300 applicants, a line with no name is one too many only if nothing was repeated" {
  full = round_robin(300)
  expect mistake_in("{full}\n\n{each(",3", "A301,x")}") == (303, :too_many_applicants)
  expect mistake_in("{round_robin(299)}\n{each("", "a1")}\n,3") == (302, :unnamed_applicant)
  expect mistake_in("{full}\n{each("a1", full.lines()[0])}\n,3") == (303, :unnamed_applicant)
}

// The order of refusals

test "only the first bad line is refused" {
  top = "Name,Ash,Birch\n"
  expect mistake_in(top + "Ann,x\n,3") == (2, :bad_score("x", "Ann", "Ash"))
  expect mistake_in(top + "Ann,,0\nAnn,1,1\n,3") == (3, :two_scores(0, 100, "Ann", "Birch"))
}

test "of two mistakes in an applicant's line, the one on the left is told" {
  top = "Name,Ash,Birch\n"
  expect mistake_in(top + ",x") == (2, :unnamed_applicant)
  expect mistake_in(top + "Ann,x,3,4") == (2, :bad_score("x", "Ann", "Ash"))
}

test "a second score is told only if the line has no other mistake" {
  expect mistake_in("Name,Ash,Birch\nAnn,3\nAnn,4,,5") == (3, :stray_score("5", "Ann"))
}

test "of a summary and a score in the first line, the one on the left is told" {
  expect mistake_in("Name,Total,5") == (1, :summary_column("Total"))
  expect mistake_in("Name,5,Total") == (1, :score_as_reviewer("5"))
}
