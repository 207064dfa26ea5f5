import ./people { Reviewer, name_of }

test "the first deal's piles are equally strong, and no two merits tie" {
  search = even_piles(habits)
  for reviewer in Reviewer.all {
    expect search.assignment.pile(reviewer).sum(file => merits[file]) == 6 * 54
  }

  expect Set.of(merits).size == 24
  expect search.deserving().map(name_of).join(" ") == "Femi Uma Kofi Ines Priya Sami"
}

test "Stone's pile has as many of the best as were asked for" {
  stars = each(2..7)
  search = strong_pile(habits, stars)
  expect search.assignment.pile(:stone).count(file => merits[file] >= 65) == stars
  expect Reviewer.all.all(reviewer => search.assignment.pile(reviewer).size == 6)
  expect search.merits == merits
  expect search.by_merit() == by_merit() and search.deserving() == deserving()
}

test "the sheet has each file's merit less its reader's harshness" {
  sheet = even_piles(habits).sheet()
  expect sheet.scores_by(:stone) == [38, 20, 57, 46, 30, 61]
  expect sheet.rows[1] == [none, some(63), none, none]
}

test "taste moves scores both ways" {
  var search = even_piles([0, 0, 0, 0])
  search.taste = 10
  whims = search.by_merit().map(file => search.score(:stone, file) - merits[file])
  expect whims.any(whim => whim > 5) and whims.any(whim => whim < -5)
}
