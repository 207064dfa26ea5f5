// The invented search's score sheet, which is all that its committee sees. Each of its corrections
// is a function of a Sheet, which has no merit or harshness in it. A real committee's is an
// OwnSheet, in own/scores.stet.
import ./people { Candidate, Reviewer, candidate_count, candidates, reviewer_count }

// An invented reviewer gives whole points.
pub type Score = Int where 0 <= it <= 100

// There's a row for each file, with a place in it for each reviewer.
pub data Sheet { rows: List<List<Score?>> }
  where rows.size == candidate_count and rows.all(row => row.size == reviewer_count)

// Returns none if the reviewer didn't read the file.
pub fn Sheet.score(self, reviewer: Reviewer, file: Candidate) -> Score? {
  @rows[file][Int(reviewer)]
}

pub fn Sheet.has_scored(self, reviewer: Reviewer, file: Candidate) -> Bool {
  @score(reviewer, file) is not none
}

// How many scores a reviewer gave, and what they add up to.
pub spec fn Sheet.count_by(self, reviewer: Reviewer) -> Int {
  candidates().count(file => @has_scored(reviewer, file))
}

pub spec fn Sheet.total_by(self, reviewer: Reviewer) -> Int {
  candidates().sum(file => Int(@score(reviewer, file) else 0))
}

pub fn Sheet.scores_by(self, reviewer: Reviewer) -> List<Score> {
  claim result.size == @count_by(reviewer) and result.size <= candidate_count
  claim result.sum(score => Int(score)) == @total_by(reviewer)
  claim result.is_empty() == @is_idle(reviewer)

  candidates().filter_map(file => @score(reviewer, file))
}

pub fn Sheet.is_idle(self, reviewer: Reviewer) -> Bool {
  claim result == every file: Candidate { not @has_scored(reviewer, file) }

  @rows.all(row => row[Int(reviewer)] is none)
}
