// What the committee decides, and how that compares with the truth.
import ./chains { are_linked }
import ./overlaps { gap_is_exact, harshness_gap }
import ./people { Candidate, Reviewer, reviewer_count, shortlist_size }
import ./ranking { Method, Standing, corrections, final_score, rank, undoes_gaps }
import ./rounding { nearest }
import ./search { Search }
import ./tenths { Tenths }

part promise

// `added` has the correction to each reviewer's scores.
pub data Outcome { added: List<Tenths>, standings: List<Standing> }

// Returns none if the method refuses.
pub fn decide(search: Search, method: Method) -> Outcome? {
  claim never panics
  claim terminates
  claim (result is none) == (corrections(search.sheet(), method) is none)
  claim if result is some(outcome) {
    outcome.added == corrections(search.sheet(), method)
      and outcome.standings == rank(search.sheet(), outcome.added)
  }

  sheet = search.sheet()
  added = try corrections(sheet, method)
  Outcome { standings: rank(sheet, added), added }
}

// Searches that look the same are decided the same way, whatever the truth behind each one is.
pub proof fn only_scores_count(one: Search, other: Search, method: Method) {
  require one.sheet() == other.sheet()
  claim decide(one, method) == decide(other, method)
}

// Without personal taste, a strong pile is never mistaken for a generous reader.
pub proof fn estimates_match_the_truth(search: Search, a: Reviewer, b: Reviewer) {
  require search.taste == 0
  claim if harshness_gap(search.sheet(), a, b) is some(gap) {
    gap == 10 * (search.harshness[Int(a)] - search.harshness[Int(b)])
  }

  gap_is_exact(search.sheet(), search.harshness, a, b)
}

pub fn Outcome.shortlist(self) -> [Standing] { @standings[..shortlist_size] }

pub fn Outcome.is_shortlisted(self, file: Candidate) -> Bool {
  @shortlist().any(standing => standing.file == file)
}

// Places count from 1.
pub fn Outcome.place_of(self, file: Candidate) -> Int {
  claim 1 <= result <= @standings.size and @standings[result - 1].file == file

  1 + (@standings.find_where(standing => standing.file == file) else panic("every file is ranked"))
}

pub fn Outcome.score_of(self, file: Candidate) -> Tenths {
  claim @standings.has(Standing { file, score: result })

  @standings[@place_of(file) - 1].score
}

// The deserving candidates who were left off, with the best first.
pub fn Outcome.missed(self, search: Search) -> List<Candidate> {
  claim every file: Candidate {
    result.has(file)
      == (search.deserving().has(file) and every standing in @shortlist() { standing.file != file })
  }

  search.deserving().filter(file => not @is_shortlisted(file))
}

// The candidates who tied for the last place, and lost it to the alphabet.
pub fn Outcome.lost_the_tie(self) -> List<Candidate> {
  require @standings.size >= shortlist_size
  claim every file: Candidate {
    result.has(file) == any at in shortlist_size..@standings.size {
      @standings[at].file == file and @standings[at].score == @standings[shortlist_size - 1].score
    }
  }

  last_score = @standings[shortlist_size - 1].score
  @standings[shortlist_size..]
    .filter(standing => standing.score == last_score)
    .map(standing => standing.file)
}
