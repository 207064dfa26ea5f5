// One faculty search, with everything that's hidden from its committee.
import ./assignment { Assignment, Change, Reading }
import ./people { Candidate, Reviewer, candidate_count, candidates, reviewer_count, shortlist_size }
import ./sheet { Score, Sheet }

// These limits keep every score between 0 and 100, so none is ever clipped.
pub const max_harshness = 15
pub const max_taste = 10
pub type Merit = Int where 25 <= it <= 75

// How many points a reviewer takes off every file. It's negative for a generous one.
pub type Harshness = Int where -max_harshness <= it <= max_harshness

// The most that a reviewer's own taste can add to a score, or take from it.
pub type Taste = Int where 0 <= it <= max_taste

// How much one reviewer happens to like one file, as a percentage of that.
pub type Liking = Int where -100 <= it <= 100
pub type Likings = [[Liking; reviewer_count]; candidate_count]

pub type Search {
  pub readonly merits: [Merit; candidate_count],
  likings: Likings,
  pub harshness: [Harshness; reviewer_count] = [0; reviewer_count],
  pub taste: Taste = 0,
  pub assignment: Assignment,
}
  // Nothing that's done to a search changes anyone's merit.
  claim every method { @merits == old @merits }

pub fn Search.new(merits: [Merit; candidate_count], likings: Likings) -> Search {
  Search { merits, likings, assignment: Assignment.dealt() }
}

// The score that this reviewer gives this file, or would if they read it.
pub fn Search.score(self, reviewer: Reviewer, file: Candidate) -> Score {
  claim (result - (@merits[file] - @harshness[Int(reviewer)])).abs() <= @taste

  whim = (@likings[file][Int(reviewer)] * @taste + 50).floor_div(100)
  @merits[file] - @harshness[Int(reviewer)] + whim
}

// The two differ at most in who reads what. They have the same merits, harshness and tastes.
pub spec fn Search.is_rearranged(self, before: Search) -> Bool {
  identical(self, Search { ..before, assignment: @assignment })
}

// The two differ at most in how harsh the reviewers are, and how much their tastes count.
pub spec fn Search.is_retempered(self, before: Search) -> Bool {
  identical(self, Search { ..before, harshness: @harshness, taste: @taste })
}

pub fn Search.reassign(edit self, reading: Reading, change: Change) {
  claim @is_rearranged(old self)
  claim fails == ((old @assignment).refusal(reading, change) is not none)
  claim if fails {
    identical(self, old self)
  } else {
    @assignment.is_after(old @assignment, reading, change)
  }

  // Passing a file away and back can't win it a better score.
  claim every file: Candidate {
    every reviewer: Reviewer { @score(reviewer, file) == old @score(reviewer, file) }
  }

  @assignment.apply(reading, change)
}

fn Search.score_if_read(self, reviewer: Reviewer, file: Candidate) -> Score? {
  if @assignment.reads(reviewer, file) { @score(reviewer, file) } else { none }
}

// The sheet has a score for each reading, and no others.
pub fn Search.sheet(self) -> Sheet {
  claim never panics
  claim every file: Candidate {
    any reviewer: Reviewer { result.has_scored(reviewer, file) }
  }

  claim every file: Candidate {
    every reviewer: Reviewer {
      if @assignment.reads(reviewer, file) {
        result.score(reviewer, file) == @score(reviewer, file)
      } else {
        result.score(reviewer, file) is none
      }
    }
  }

  Sheet {
    rows: candidates().map(file => Reviewer.all.map(reviewer => @score_if_read(reviewer, file))),
  }
}

// Equal merits go by the alphabet, as equal scores do.
pub spec fn Search.is_better(self, one: Candidate, other: Candidate) -> Bool {
  @merits[one] > @merits[other] or (@merits[one] == @merits[other] and one < other)
}

// Every candidate, with the best first.
pub fn Search.by_merit(self) -> List<Candidate> {
  claim result.size == candidate_count and every file: Candidate { result.has(file) }
  claim every later in 0..result.size {
    every earlier in 0..later { @is_better(result[earlier], result[later]) }
  }

  candidates().sorted_by(file => -@merits[file])
}

// The shortlist that the committee would choose if it could see merit.
pub fn Search.deserving(self) -> List<Candidate> {
  claim result.size == shortlist_size and result.all_distinct(file => file)
  claim every chosen in result {
    every file: Candidate { result.has(file) or @is_better(chosen, file) }
  }

  @by_merit()[..shortlist_size]
}
