// The three ways to turn a score sheet into a ranking. They're given the sheet and nothing else.
import ./chains { are_linked }
import ./overlaps { harshness_gap }
import ./people { Candidate, Reviewer, candidate_count, candidates }
import ./sheet { Score, Sheet }
import ./tenths { Tenths, mean }

pub table Method | label: Str {
  raw            | "Raw scores"
  leveled        | "Level the averages"
  overlaps       | "Use shared files"
}

pub data Standing { key file: Candidate, score: Tenths }

pub fn average(scores: [Score]) -> Tenths? { mean(scores.map(score => 10 * score)) }

// Moves each reviewer's average to the whole committee's.
fn leveling_corrections(sheet: Sheet) -> List<Tenths> {
  piles = Reviewer.all.map(reviewer => sheet.scores_by(reviewer))
  overall = average(piles.flat_map(pile => pile))
  piles.map(pile => if (overall, average(pile)) is (some(target), some(own)) {
    target - own
  } else {
    0
  })
}

// A reviewer with an empty pile has no scores to correct, and so needs no chain.
fn is_one_group(sheet: Sheet) -> Bool {
  Reviewer.all.all(
    a => Reviewer.all.all(b => sheet.is_idle(a) or sheet.is_idle(b) or are_linked(sheet, a, b))
  )
}

// Gives back what each reviewer takes off, compared with the average reviewer.
fn overlap_corrections(sheet: Sheet) -> List<Tenths> {
  readers = Reviewer.all.filter(reviewer => not sheet.is_idle(reviewer))
  gaps = readers.map(reader => harshness_gap(sheet, reader, readers[0]) else panic("no chain"))
  Reviewer.all.map(reviewer => {
    if (readers.find(reviewer), mean(gaps)) is (some(at), some(middle)) {
      gaps[at] - middle
    } else {
      0
    }
  })
}

// What to add to each reviewer's scores. Returns none if that would take comparing two reviewers
// who have no chain of shared files between them.
pub fn corrections(sheet: Sheet, method: Method) -> List<Tenths>? {
  claim (result is none)
    == (method is :overlaps and any a: Reviewer {
      any b: Reviewer {
        not sheet.is_idle(a) and not sheet.is_idle(b) and not are_linked(sheet, a, b)
      }
    })

  match method {
    :raw => Reviewer.all.map(_ => 0)
    :leveled => leveling_corrections(sheet)
    :overlaps => if is_one_group(sheet) { overlap_corrections(sheet) } else { none }
  }
}

fn corrected_score(sheet: Sheet, added: [Tenths], file: Candidate) -> Tenths {
  scores = Reviewer.all.filter_map(
    reviewer => sheet.score(reviewer, file).map(score => 10 * score + added[Int(reviewer)])
  )
  mean(scores) else panic("every file has a reader")
}

// Every file, with the highest corrected score first. Ties go by the alphabet.
pub fn rank(sheet: Sheet, added: [Tenths]) -> List<Standing> {
  claim result.size == candidate_count
  claim every file: Candidate {
    any standing in result { standing.file == file }
  }

  claim every at in 1..result.size { result[at - 1].score >= result[at].score }

  standings =
    candidates().map(file => Standing { file, score: corrected_score(sheet, added, file) })
  standings.sorted_by(standing => -standing.score)
}
