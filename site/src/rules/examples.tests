// Score sheets for the other tests to use.
import ./people { Candidate, Reviewer, candidate_count, reviewer_count }
import ./sheet { Score, Sheet }

pub type Entry = (Reviewer, Candidate, Score)

pub fn sheet_of(entries: [Entry]) -> Sheet {
  var rows: List<List<Score?>> = [[none; reviewer_count]; candidate_count]
  for (reviewer, file, score) in entries { rows[file][Int(reviewer)] = score }
  Sheet { rows }
}
