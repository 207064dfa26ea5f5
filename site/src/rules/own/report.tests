import random { Rng }
import ./examples { random_sheet, typed }
import ./parsing { parse_sheet }

fn shuffled(sheet: OwnSheet, edit rng: Rng) -> OwnSheet {
  var columns = List.filled_by(sheet.reviewers.size, column => column)
  rng.shuffle(edit columns)
  var applicants = sheet.applicants.map(file => Applicant {
    name: file.name,
    scores: columns.map(column => file.scores[column]),
  })

  rng.shuffle(edit applicants)
  OwnSheet { reviewers: columns.map(column => sheet.reviewers[column]), applicants }
}

// Each reviewer's correction by name, and the placings.
fn results(text: Str, interviews: Interviews) -> (List<(Text, Int)>, List<Placing>)? {
  sheet = parse_sheet(text) else panic("the text is blank")
  :ranked(corrections, placings, _) = report_on(sheet, interviews) else return none
  named = sheet.scorers().map(at => (sheet.reviewers[at], corrections[at] else panic("a scorer")))
  (named.sorted(), placings)
}

type Width = Int where 2 <= it <= 12
type Height = Int where 0 <= it <= 40

test "reordering lines and columns changes no correction, score, place or mark" (
  seed: u32,
  width: Width,
  height: Height,
  interviews: Interviews,
  is_coarse: Bool,
) {
  set_time_limit(120s)
  var rng = random.new(seed)
  var sheet = random_sheet(edit rng, width, height, 4)

  // Scores of 0 to 0.03 make many ties, and many figures that end in exactly a half.
  if is_coarse {
    for index in 0..height {
      sheet.applicants[index].scores =
        sheet.applicants[index].scores.map(cell => cell.map(n => n % 4))
    }
  }

  expect results(typed(shuffled(sheet, edit rng), ","), interviews)
    == results(typed(sheet, ","), interviews)
}

// Deals each file's scores at random to three lines, and now and then deals one twice.
fn spread_out(sheet: OwnSheet, edit rng: Rng) -> Text {
  first_line = typed(sheet, ",").lines()[0]
  var lines: List<Text> = [first_line, first_line, ""]
  for file in sheet.applicants {
    var parts = List.filled(3, Applicant { name: file.name, scores: file.scores.map(_ => none) })
    for column, cell in file.scores {
      for _ in 0..rng.between(1, 2) { parts[rng.below(3)].scores[column] = cell }
    }

    parts[0].name = file.name.lower_ascii()
    for line in typed(OwnSheet { reviewers: sheet.reviewers, applicants: parts }, ",")
        .lines()[1..] {
      lines.push(line)
    }
  }

  rng.shuffle(edit lines)
  "{first_line}\n{lines.join("\n")}"
}

test "spreading scores over several lines, in any order and any capitals, changes no result" (
  seed: u32,
  width: Width,
  height: Height,
  interviews: Interviews,
) {
  set_time_limit(120s)
  var rng = random.new(seed)
  sheet = random_sheet(edit rng, width, height, 4)
  var found = results(spread_out(sheet, edit rng), interviews)
  if edit found is some(ranked) {
    for edit placing in ranked.1 { placing.averages.name = placing.averages.name.upper_ascii() }
  }

  expect found == results(typed(sheet, ","), interviews)
}

test "figures that round to the same hundredth share a place" {
  sheet = parse_sheet("Name,Ash,Birch\nBen,1.01,1\nAnn,1.01,1.01\nCy,1,1.01") else panic("blank")
  :ranked(_, placings, _) = report_on(sheet, 2) else panic("no chain")
  expect placings.map(it => it.averages.name).join(" ") == "Ann Ben Cy"
  expect placings.all(it => it.place == 1 and it.raw_place == 1 and it.mark == :tied)
}

test "a sheet with no scores has nothing to correct or rank" {
  sheet = parse_sheet(each("Name,Ash,Birch", "Name,Ash,Birch\nAnn")) else panic("blank")
  expect report_on(sheet, 6) == :ranked([none, none], [], [])
}
