import ./assignment { Reading }
import ./people { name_of }
import ./story { even_piles, habits, merits, strong_pile }

fn outcome_of(search: Search, method: Method) -> Outcome {
  decide(search, method) else panic("refused")
}

fn names(outcome: Outcome) -> Text {
  outcome.shortlist().map(standing => name_of(standing.file)).join(" ")
}

test "raw scores lose a harsh reviewer's best files" {
  search = even_piles([15, 0, 0, 0])
  outcome = outcome_of(search, :raw)
  expect names(outcome) == "Femi Kofi Priya Sami Dev Nia"
  expect outcome.missed(search).map(name_of).join(" ") == "Uma Ines"
}

test "leveling gives back every merit when the piles are equally strong" {
  outcome = outcome_of(even_piles(habits), :leveled)
  expect outcome.added == [120, -70, 50, -100]
  expect outcome.standings.all(standing => standing.score == 10 * merits[standing.file])
}

test "leveling punishes a strong pile, though nobody is harsh" {
  search = strong_pile([0, 0, 0, 0], 6)
  expect outcome_of(search, :raw).missed(search).is_empty()
  expect outcome_of(search, :leveled).added[0] == -160
  expect names(outcome_of(search, :leveled)) == "Nia Gita Dev Milo Bao Femi"
}

test "leveling aims at the average of all the scores, so a large pile counts for more" {
  var search = even_piles(habits)
  for file in search.assignment.pile(:marsh) {
    search.reassign(Reading { file, reviewer: :marsh }, :share(:stone))
  }

  // Stone's twelve scores average 42, and the others' six average 61, 49 and 64. All thirty average
  // 51.6, though the mean of those four averages is 54.
  expect outcome_of(search, :leveled).added == [96, -94, 26, -124]
}

test "shared files refuse until a chain joins everyone, and then give back every merit" {
  var search = even_piles(habits)
  search.reassign(Reading { file: 0, reviewer: :stone }, :share(:marsh))
  search.reassign(Reading { file: 2, reviewer: :brook }, :share(:vale))
  expect decide(search, :overlaps) is none
  search.reassign(Reading { file: 1, reviewer: :marsh }, :share(:brook))
  expect outcome_of(search, :overlaps).standings
    .all(standing => standing.score == 10 * merits[standing.file])
}

test "a reviewer who reads nothing needs no chain" {
  var search = even_piles(habits)
  for file in search.assignment.pile(:stone) {
    search.reassign(Reading { file, reviewer: :stone }, :move(:marsh))
  }

  search.reassign(Reading { file: 0, reviewer: :marsh }, :share(:brook))
  search.reassign(Reading { file: 0, reviewer: :marsh }, :share(:vale))
  expect outcome_of(search, :overlaps).added == [0, -30, 90, -60]
  expect outcome_of(search, :leveled).added[0] == 0
}

test "a tie goes by the alphabet, and not by merit" {
  // Ines's 69 becomes 63, which is Dev's score.
  outcome = outcome_of(even_piles([6, 0, 0, 0]), :raw)
  expect names(outcome) == "Femi Kofi Priya Uma Sami Dev"
  expect outcome.lost_the_tie().map(name_of).join(" ") == "Ines"
}

test "a file's scores are averaged over all of its readers" {
  var search = even_piles(habits)
  search.reassign(Reading { file: 0, reviewer: :stone }, :share(:marsh))
  search.reassign(Reading { file: 0, reviewer: :stone }, :share(:brook))

  // Ada gets 38, 57 and 45.
  expect outcome_of(search, :raw).score_of(0) == 467
}
