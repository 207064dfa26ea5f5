// Who is in the search. Nothing here is hidden from the committee.

pub const reviewer_count = 4
pub const candidate_count = 24
pub const shortlist_size = 6

pub table Reviewer | label: Str {
  stone            | "Stone"
  marsh            | "Marsh"
  brook            | "Brook"
  vale             | "Vale"
}

// A candidate, and their file, is known by a place in the alphabet, which says nothing about merit.
pub type Candidate = Int where 0 <= it < candidate_count

const names: [Str; candidate_count] = [
  "Ada", "Bao", "Cleo", "Dev", "Esme", "Femi", "Gita", "Hugo", "Ines", "Jun", "Kofi", "Lena",
  "Milo", "Nia", "Omar", "Priya", "Quinn", "Rosa", "Sami", "Tariq", "Uma", "Vera", "Wen", "Xavi",
]

pub fn name_of(candidate: Candidate) -> Str { names[candidate] }

pub fn candidates() -> List<Candidate> {
  claim result.size == candidate_count and every at, candidate in result { candidate == at }

  List.filled_by(candidate_count, at => Candidate(at))
}

// Every two reviewers, once each.
pub fn pairs() -> List<(Reviewer, Reviewer)> {
  Reviewer.all.flat_map(a => Reviewer.all[Int(a) + 1..].map(b => (a, b)))
}
