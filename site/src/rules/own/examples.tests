// Sheets for the other tests to use, and a way to ask what is wrong with one.
import random { Rng }
import ./parsing { Problem, parse_sheet }
import ./scores { Applicant, OwnSheet, OwnScore }

pub fn mistake_in(text: Str) -> (Int, Problem)? {
  _ = parse_sheet(text) catch mistake { return (mistake.line, mistake.problem) }
  none
}

// Each reviewer j gives applicant i the score i/4 + j, and shares files with both neighbors.
pub fn round_robin(applicant_count: Int) -> Text {
  var text = "Name,{List.filled_by(12, at => "R{at + 1}").join(",")}"
  for i in 1..=applicant_count {
    text.add("\nA{i}")
    for j in 1..=12 {
      reads = j == (i - 1) % 12 + 1 or j == i % 12 + 1
      text.add(if reads { ",{i / 4 + j}.{i % 4 * 25}" } else { "," })
    }
  }

  text
}

// With so few reviewers and files, generated scores often overlap.
pub type Column = Int where 0 <= it < 6
pub type Index = Int where 0 <= it < 8
pub type Entry = (Column, Index, OwnScore)

pub fn sheet_of(entries: [Entry]) -> OwnSheet {
  var applicants = List.filled_by(8, index => Applicant { name: "A{index}", scores: [none; 6] })
  for (column, index, score) in entries { applicants[index].scores[column] = score }
  OwnSheet { reviewers: List.filled_by(6, column => "R{column}"), applicants }
}

pub fn typed(sheet: OwnSheet, separator: Str) -> Text {
  var text = "Name{separator}{sheet.reviewers.join(separator)}"
  for applicant in sheet.applicants {
    cells = applicant.scores.map(cell => cell.map(n => "{n / 100}.{(n % 100).zero_pad(2)}") else "")
    text.add("\n{applicant.name}{separator}{cells.join(separator)}")
  }

  text
}

// One copy of the sheet for each reviewer, with every applicant's name but only their own scores.
pub fn stacked(sheet: OwnSheet) -> Text {
  copies = List.filled_by(sheet.reviewers.size, own => {
    applicants = sheet.applicants.map(file => Applicant {
      name: file.name,
      scores: List.filled_by(file.scores.size, at => if at == own {
        file.scores[at]
      } else {
        none
      }),
    })

    typed(OwnSheet { reviewers: sheet.reviewers, applicants }, ",")
  })

  copies.join("\n")
}

// A sheet of any size, on which each file has up to `most_readers` readers.
pub fn random_sheet(
  edit rng: Rng,
  reviewer_count: Size,
  file_count: Size,
  most_readers: Int,
) -> OwnSheet {
  var applicants = List<Applicant>()
  for index in 0..file_count {
    var scores = List<OwnScore?>.filled(reviewer_count, none)
    for _ in 0..rng.between(0, most_readers) {
      scores[rng.below(reviewer_count)] = OwnScore(rng.between(0, 10_000))
    }

    applicants.push(Applicant { name: "A{index}", scores })
  }

  OwnSheet { reviewers: List.filled_by(reviewer_count, column => "R{column}"), applicants }
}
