// The search that the essay tells of. Its numbers are chosen so that the sums come out whole.
import random { Rng }
import ./assignment { Assignment }
import ./people { Candidate, candidate_count, reviewer_count, shortlist_size }
import ./search { Harshness, Likings, Merit, Search }

// Each column is one reviewer's pile in the first deal, and each averages exactly 54.
pub const merits: [Merit; candidate_count] = [
  50, 56, 44, 63,
  32, 75, 60, 47,
  69, 35, 71, 53,
  58, 61, 36, 67,
  42, 46, 65, 39,
  73, 51, 48, 55,
]

// These add up to zero, so a perfect correction gives back each candidate's merit.
pub const habits: [Harshness; reviewer_count] = [12, -7, 5, -10]

// How many of the deserving candidates are in Stone's pile. The first deal gives her two.
pub const fewest_stars = 2
pub type Stars = Int where fewest_stars <= it <= shortlist_size

pub fn random_likings(edit rng: Rng) -> Likings {
  var likings: Likings = [[0; reviewer_count]; candidate_count]
  for edit row in likings {
    for edit liking in row { liking = rng.between(-100, 100) }
  }

  likings
}

// The first deal, whose piles are equally strong, read by reviewers who are this harsh.
pub fn even_piles(harshness: [Harshness; reviewer_count]) -> Search {
  var rng = random.new(1)
  var search = Search(merits, random_likings(edit rng))
  search.harshness = harshness
  search
}

// The same, after Stone has traded her weakest files for the others' strongest.
pub fn strong_pile(harshness: [Harshness; reviewer_count], stars: Stars) -> Search {
  var search = even_piles(harshness)
  wanted = search.deserving().filter(file => not search.assignment.reads(:stone, file))
  offered = search.assignment.pile(:stone).sorted_by(file => merits[file])
  for trade in 0..stars - fewest_stars { search.assignment.swap(wanted[trade], offered[trade]) }
  search
}

// Stone is the harshest reviewer and has the strongest pile, so her average looks ordinary.
pub fn hidden_harshness() -> Search { strong_pile(habits, 4) }

// Who reads what at the desk, before the reader changes anything.
pub fn first_desk_piles() -> Assignment { hidden_harshness().assignment }

// The order of merit and the best six, which are the same whoever reads the files, however harshly.
pub fn by_merit() -> List<Candidate> { even_piles(habits).by_merit() }

pub fn deserving() -> List<Candidate> { even_piles(habits).deserving() }
