// A real committee's score sheet, once its lines have been put together. A reviewer is known by
// their column, and a file by its index in `applicants`, since it may come from several lines.

pub const min_reviewers = 2
pub const max_reviewers = 12
pub const max_applicants = 300

pub type Hundredths = Int
pub type OwnScore = Hundredths where 0 <= it <= 10_000

// One person's whole file. There's a place in `scores` for each reviewer, which is none if they
// didn't read it.
pub data Applicant { name: Text, scores: List<OwnScore?> } where scores.size <= max_reviewers

// `spread` names the applicants whose scores came from more than one line.
pub data OwnSheet { reviewers: List<Text>, applicants: List<Applicant>, spread: List<Text> = [] }
  where min_reviewers <= reviewers.size <= max_reviewers
    and applicants.size <= max_applicants
    and applicants.all(applicant => applicant.scores.size == reviewers.size)

pub fn Applicant.is_read_by(self, reviewer: Int) -> Bool {
  0 <= reviewer < @scores.size and @scores[reviewer] is not none
}

pub fn Applicant.readers(self) -> List<Int> {
  claim every reviewer: Int { result.has(reviewer) == @is_read_by(reviewer) }

  List.filled_by(@scores.size, column => column).filter(column => @is_read_by(column))
}

// The reviewers who have scores.
pub fn OwnSheet.scorers(self) -> List<Int> {
  claim every reviewer: Int {
    result.has(reviewer) == any file in @applicants { file.is_read_by(reviewer) }
  }

  List
    .filled_by(@reviewers.size, column => column)
    .filter(column => @applicants.any(file => file.is_read_by(column)))
}

pub fn Applicant.reader_count(self) -> Int { @scores.count(score => score is not none) }

pub fn Applicant.total(self) -> Hundredths { @scores.sum(score => Int(score else 0)) }
