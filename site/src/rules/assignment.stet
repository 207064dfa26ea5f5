// Who reads which files.
import ./people { Candidate, Reviewer, candidate_count, candidates, reviewer_count }

// One file in one reviewer's pile.
pub data Reading { file: Candidate, reviewer: Reviewer }

// What can be done with a reading. Sharing leaves the file in the first pile too.
pub type Change = share(to: Reviewer) | move(to: Reviewer) | withdraw

pub type Refusal = not_in_pile | already_reads(Reviewer) | only_reader

// There's one tick for each file and reviewer, so a second reading by the same person can't even
// be written down.
pub type Assignment { ticks: [[Bool; reviewer_count]; candidate_count] }
  // No application goes unread.
  claim every file in 0..candidate_count {
    any at in 0..reviewer_count { @ticks[file][at] }
  }

// Deals the files round the table in alphabetical order, like cards.
pub fn Assignment.dealt() -> Assignment {
  var ticks = [[false; reviewer_count]; candidate_count]
  for file in 0..candidate_count { ticks[file][file % reviewer_count] = true }
  Assignment { ticks }
}

pub fn Assignment.reads(self, reviewer: Reviewer, file: Candidate) -> Bool {
  @ticks[file][Int(reviewer)]
}

pub fn Assignment.pile(self, reviewer: Reviewer) -> List<Candidate> {
  claim every file: Candidate { result.has(file) == @reads(reviewer, file) }

  // Nobody reviews the same file twice.
  claim every later in 0..result.size {
    every earlier in 0..later { result[earlier] != result[later] }
  }

  candidates().filter(file => @reads(reviewer, file))
}

pub fn Assignment.readers(self, file: Candidate) -> List<Reviewer> {
  claim not result.is_empty() and result.all_distinct(reviewer => reviewer)
  claim every reviewer: Reviewer { result.has(reviewer) == @reads(reviewer, file) }

  Reviewer.all.filter(reviewer => @reads(reviewer, file))
}

pub fn Assignment.reading_count(self) -> Int { candidates().sum(file => @readers(file).size) }

// Returns why a change can't be made, or none if it can.
pub fn Assignment.refusal(self, reading: Reading, change: Change) -> Refusal? {
  Reading { file, reviewer } = reading
  if not @reads(reviewer, file) { return :not_in_pile }

  has_other_reader = Reviewer.all.any(other => other != reviewer and @reads(other, file))
  match change {
    :share(to) | :move(to) => if @reads(to, file) { :already_reads(to) } else { none }
    :withdraw => if has_other_reader { none } else { :only_reader }
  }
}

// The giver keeps the file only by sharing it, the receiver gets it, and nothing else changes.
pub spec fn Assignment.is_after(
  self,
  before: Assignment,
  reading: Reading,
  change: Change,
) -> Bool {
  every file: Candidate {
    every reviewer: Reviewer {
      @reads(reviewer, file)
        == if file != reading.file {
          before.reads(reviewer, file)
        } else if reviewer == reading.reviewer {
          change is :share(_)
        } else {
          before.reads(reviewer, file) or change == :share(reviewer) or change == :move(reviewer)
        }
    }
  }
}

pub fn Assignment.apply(edit self, reading: Reading, change: Change) {
  claim fails == ((old self).refusal(reading, change) is not none)
  claim if fails { identical(self, old self) }

  // A file is never handed to someone who has it already.
  claim if change is :share(to) | :move(to) {
    succeeds == (old @reads(reading.reviewer, reading.file) and not old @reads(to, reading.file))
  }

  // It can be taken off a pile just when someone else reads it too.
  claim if change is :withdraw {
    succeeds
      == (old @reads(reading.reviewer, reading.file) and any other: Reviewer {
        other != reading.reviewer and old @reads(other, reading.file)
      })
  }

  claim if succeeds { @is_after(old self, reading, change) }

  if @refusal(reading, change) is some(refusal) { fail refusal }
  if change is :share(to) | :move(to) { @ticks[reading.file][Int(to)] = true }
  if change is not :share(_) { @ticks[reading.file][Int(reading.reviewer)] = false }
}

// Sends each of two files to the other's readers.
pub fn Assignment.swap(edit self, first: Candidate, second: Candidate) {
  claim every file: Candidate {
    every reviewer: Reviewer {
      @reads(reviewer, file) == (old self).reads(
        reviewer,
        if file == first { second } else if file == second { first } else { file },
      )
    }
  }

  @ticks.swap(first, second)
}

// Sends each file to the readers that `places[file]` has now.
pub fn Assignment.redealt(self, places: [Candidate]) -> Assignment {
  require places.size == candidate_count
  claim every file: Candidate {
    every reviewer: Reviewer {
      result.reads(reviewer, file) == @reads(reviewer, places[file])
    }
  }

  var redealt = copy self
  for file, place in places { redealt.ticks[file] = @ticks[place] }
  redealt
}
