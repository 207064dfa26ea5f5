// The three ways to turn a score sheet into a ranking. They're given the sheet and nothing else.
import ./chains { are_linked }
import ./overlaps { gap_limit, harshness_gap }
import ./people { Candidate, Reviewer, candidate_count, candidates, reviewer_count }
import ./rounding { nearest }
import ./sheet { Score, Sheet }
import ./tenths { Tenths, mean }

pub table Method | label: Str {
  raw            | "Raw scores"
  leveled        | "Level the averages"
  overlaps       | "Use shared files"
}

pub data Standing { key file: Candidate, score: Tenths }

pub fn average(scores: [Score]) -> Tenths? {
  claim (result is none) == scores.is_empty()
  claim if result is some(middle) {
    middle == nearest(10 * scores.sum(score => Int(score)), scores.size)
  }

  // This follows, but without it the proof that `leveling_corrections` are in range is a long
  // search.
  claim if result is some(middle) { 0 <= middle <= 1000 }

  mean(scores.map(score => 10 * score))
}

// There's a correction for each reviewer, and none is large enough to overflow a sum.
pub spec fn are_in_range(added: [Tenths]) -> Bool {
  added.size == reviewer_count and every amount in added { amount.abs() <= 2 * gap_limit }
}

// Each reviewer's average is moved to the average of all the scores on the sheet.
pub spec fn levels_averages(added: [Tenths], sheet: Sheet) -> Bool {
  total = Reviewer.all.sum(reviewer => sheet.total_by(reviewer))
  count = Reviewer.all.sum(reviewer => sheet.count_by(reviewer))
  added.size == reviewer_count and every reviewer: Reviewer {
    own = nearest(10 * sheet.total_by(reviewer), sheet.count_by(reviewer))
    added[Int(reviewer)]
      == if sheet.is_idle(reviewer) { 0 } else { nearest(10 * total, count) - own }
  }
}

fn leveling_corrections(sheet: Sheet) -> List<Tenths> {
  claim never panics
  claim levels_averages(result, sheet)
  claim are_in_range(result)

  piles = Reviewer.all.map(reviewer => sheet.scores_by(reviewer))
  scores = piles.flat_map(pile => pile)
  prove scores == piles[0] + piles[1] + piles[2] + piles[3]
  prove scores.size == Reviewer.all.sum(reviewer => sheet.count_by(reviewer))
  prove scores.sum(score => Int(score)) == Reviewer.all.sum(reviewer => sheet.total_by(reviewer))
  overall = average(scores)
  piles.map(pile => if (overall, average(pile)) is (some(target), some(own)) {
    target - own
  } else {
    0
  })
}

// A reviewer with an empty pile has no scores to correct, and so needs no chain.
fn is_one_group(sheet: Sheet) -> Bool {
  Reviewer.all.all(
    a => Reviewer.all.all(b => sheet.is_idle(a) or sheet.is_idle(b) or are_linked(sheet, a, b))
  )
}

// Each reviewer gets back what they take off, compared with the average reviewer. So the
// corrections add up to nothing but rounding, and differ from the first reader's by the estimated
// gaps.
pub spec fn undoes_gaps(added: [Tenths], sheet: Sheet) -> Bool {
  added.size == reviewer_count
    and 2 * added.sum().abs() <= reviewer_count
    and every reviewer: Reviewer {
      if sheet.is_idle(reviewer) {
        added[Int(reviewer)] == 0
      } else {
        Reviewer.all.first_where(other => not sheet.is_idle(other)) is some(first)
          and harshness_gap(sheet, reviewer, first) is some(gap)
          and gap == added[Int(reviewer)] - added[Int(first)]
      }
    }
}

fn overlap_corrections(sheet: Sheet) -> List<Tenths> {
  proved require is_one_group(sheet)
  claim never panics
  claim undoes_gaps(result, sheet)
  claim are_in_range(result)

  readers = Reviewer.all.filter(reviewer => not sheet.is_idle(reviewer))
  gaps = readers.map(reader => harshness_gap(sheet, reader, readers[0]) else panic("no chain"))
  added = Reviewer.all.map(reviewer => {
    if (readers.find(reviewer), mean(gaps)) is (some(at), some(middle)) {
      gaps[at] - middle
    } else {
      0
    }
  })

  prove Reviewer.all.first_where(other => not sheet.is_idle(other)) == readers.first()
  spec center = nearest(gaps.sum(), gaps.size)
  prove every gap in gaps { gap.abs() <= gap_limit }
  prove gaps.sum().abs() <= gaps.size * gap_limit
  prove center.abs() <= gap_limit by { cases gaps.size }
  prove every at, reader in readers { readers.find(reader) == at }
  prove every at, reader in readers { added[Int(reader)] == gaps[at] - center }
  prove every reviewer: Reviewer {
    if sheet.is_idle(reviewer) { added[Int(reviewer)] == 0 }
  }

  prove if not readers.is_empty() { gaps[0] == 0 }
  prove every reader in readers {
    harshness_gap(sheet, reader, readers[0]) is some(gap)
      and gap == added[Int(reader)] - added[Int(readers[0])]
  }

  prove added.sum() == readers.sum(reader => added[Int(reader)])
  prove readers.sum(reader => added[Int(reader)]) == gaps.sum() - center * gaps.size by {
    cases readers.size
  }

  added
}

// What to add to each reviewer's scores. Returns none if that would take comparing two reviewers
// who have no chain of shared files between them.
pub fn corrections(sheet: Sheet, method: Method) -> List<Tenths>? {
  claim never panics
  claim if result is some(added) { are_in_range(added) }
  claim (result is none)
    == (method is :overlaps and any a: Reviewer {
      any b: Reviewer {
        not sheet.is_idle(a) and not sheet.is_idle(b) and not are_linked(sheet, a, b)
      }
    })

  claim if result is some(added) {
    match method {
      :raw => added == [0; reviewer_count]
      :leveled => levels_averages(added, sheet)
      :overlaps => undoes_gaps(added, sheet)
    }
  }

  match method {
    :raw => Reviewer.all.map(_ => 0)
    :leveled => leveling_corrections(sheet)
    :overlaps => if is_one_group(sheet) { overlap_corrections(sheet) } else { none }
  }
}

// The average of a file's scores, once each has had its own reviewer's correction added.
pub spec fn final_score(sheet: Sheet, added: [Tenths], file: Candidate) -> Int {
  opaque

  require added.size == reviewer_count

  total = Reviewer.all.sum(reviewer => if sheet.score(reviewer, file) is some(score) {
    10 * score + added[Int(reviewer)]
  } else {
    0
  })

  nearest(total, Reviewer.all.count(reviewer => sheet.has_scored(reviewer, file)))
}

pub spec fn can_rank(sheet: Sheet, added: [Tenths]) -> Bool {
  are_in_range(added) and every file: Candidate {
    any reviewer: Reviewer { sheet.has_scored(reviewer, file) }
  }
}

fn corrected_score(sheet: Sheet, added: [Tenths], file: Candidate) -> Tenths {
  proved require can_rank(sheet, added)
  claim never panics
  claim result == final_score(sheet, added, file)

  scores = Reviewer.all.filter_map(
    reviewer => sheet.score(reviewer, file).map(score => 10 * score + added[Int(reviewer)])
  )
  mean(scores) else panic("every file has a reader")
}

pub spec fn Standing.beats(self, other: Standing) -> Bool {
  @score > other.score or (@score == other.score and @file < other.file)
}

// Every file, with the highest corrected score first. Ties go by the alphabet.
pub fn rank(sheet: Sheet, added: [Tenths]) -> List<Standing> {
  proved require can_rank(sheet, added)
  claim never panics
  claim result.size == candidate_count
  claim every file: Candidate {
    any standing in result { standing.file == file }
  }

  claim every later in 0..result.size {
    every earlier in 0..later { result[earlier].beats(result[later]) }
  }

  claim every standing in result { standing.score == final_score(sheet, added, standing.file) }

  standings =
    candidates().map(file => Standing { file, score: corrected_score(sheet, added, file) })
  standings.sorted_by(standing => -standing.score)
}
