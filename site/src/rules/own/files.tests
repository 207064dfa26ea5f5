// Lines with the same name are put together into one applicant's file.
import ./examples { mistake_in }
import ./parsing { parse_sheet }

test "lines with the same name are one applicant, as first spelled, and blanks erase nothing" {
  expect parse_sheet(
    "Name,Ash,Birch\nÉmile\nBen,1\n éMILE ,0\nEmile,5\nÉMILE,,4\némile,,"
  )?.applicants
    == [
      Applicant { name: "Émile", scores: [0, 400] },
      Applicant { name: "Ben", scores: [100, none] },
      Applicant { name: "Emile", scores: [500, none] },
    ]
}

test "the same score again counts once, however it's written" {
  expect parse_sheet("Name,Ash,Birch\nAnn,3\nAnn,3.00,4")?.applicants
    == [Applicant { name: "Ann", scores: [300, 400] }]
}

test "a later line is refused if it changes a reviewer's score, but not if it adds one" {
  top = "Name,Ash,Birch\n"
  expect mistake_in(top + "Ann,3\n\n ann ,,4") is none
  expect mistake_in(top + "Ann,3\n\n ann ,4") == (4, :two_scores(300, 400, "Ann", "Ash"))
}

fn spread_in(lines: Str) -> List<Text>? { parse_sheet("Name,Ash,Birch\n{lines}")?.spread }

test spread_in {
  "Ann,3,4\nBen,1"                     => []
  "Ann,3\nAnn\nBen\nBen,1,2\nCy\nCy,," => []
  "ann\nAnn,0\nAnn\nANN,,0"            => ["ann"]
  "Ann,3,4\nAnn,3\nAnn,,4"             => ["Ann"]
}
