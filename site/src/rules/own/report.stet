// All that the page says about a real committee's sheet.
import ../tenths { divide_rounded }
import ./fit { Fit }
import ./groups { Reading, groups, joining_readings, thin_links }
import ./joins { are_all_joined }
import ./places { Averages, Interviews, Standing, rank }
import ./scores { Applicant, Hundredths, OwnSheet }

pub type Report =
  | no_chain(groups: List<List<Int>>, proposed: List<Reading>)
  | ranked(corrections: List<Hundredths?>, standings: List<Standing>, thin_links: List<Int>)

pub fn report_on(sheet: OwnSheet, interviews: Interviews) -> Report uses nothing {
  claim (result is :ranked(_, _, _)) == are_all_joined(sheet.applicants, sheet.scorers())
  claim match result {
    :no_chain(apart, proposed) => apart == groups(sheet) and proposed == joining_readings(sheet)
    :ranked(corrections, _, thin) => thin == thin_links(sheet)
      and corrections.size == sheet.reviewers.size
      and every reviewer, correction in corrections {
        (correction is not none) == sheet.scorers().has(reviewer)
      }
  }

  // Everyone who has a score is ranked, once.
  claim if result is :ranked(_, standings, _) {
    is_permutation(
      standings.map(standing => standing.averages.name),
      sheet.applicants.filter(file => file.reader_count() > 0).map(file => file.name),
    )
  }

  apart = groups(sheet)
  if apart.size > 1 { return :no_chain(apart, joining_readings(sheet)) }
  fit = Fit(sheet)
  scorers = sheet.scorers()
  corrections = List.filled_by(sheet.reviewers.size, reviewer => {
    if scorers.has(reviewer) { some(fit.correction(reviewer)) } else { none }
  })

  scored = sheet.applicants.filter(file => file.reader_count() > 0)
  field = scored.map(file => averages(file, fit))
  standings = rank(field, interviews)
  proof {
    placed = standings.map(standing => standing.averages)
    permutation_map(placed, field, own => own.name)
    prove placed.map(own => own.name) == standings.map(standing => standing.averages.name)
    prove field.map(own => own.name) == scored.map(file => file.name)
  }

  :ranked(corrections, standings, thin_links(sheet))
}

fn averages(file: Applicant, fit: Fit) -> Averages {
  Averages {
    name: file.name,
    corrected: fit.corrected_average(file),
    raw: divide_rounded(file.total(), file.reader_count()),
  }
}
