// A real committee's score sheet. A reviewer is known by their column, and a file by its row.

pub const min_reviewers = 2
pub const max_reviewers = 12
pub const max_applicants = 300

pub type Hundredths = Int
pub type Score = Hundredths where 0 <= it <= 10_000

// There's a place in `scores` for each reviewer, which is none if they didn't read the file.
pub data Applicant { name: Text, scores: List<Score?> }

pub data OwnSheet { reviewers: List<Text>, applicants: List<Applicant> }
  where min_reviewers <= reviewers.size <= max_reviewers
    and applicants.size <= max_applicants
    and applicants.all(applicant => applicant.scores.size == reviewers.size)
