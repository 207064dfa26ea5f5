// All that the page says about a real committee's sheet.
import ../rounding { divide_rounded }
import ./fit { Fit, fit_ignores_applicant_order }
import ./groups { Proposal, groups, joining_readings, thin_links }
import ./joins { are_all_joined, are_joined, joins_last }
import ./places { Averages, Interviews, Placing, rank, rank_ignores_order }
import ./scores { Applicant, Hundredths, OwnSheet }

pub type Report =
  | no_chain(groups: List<List<Int>>, proposed: List<Proposal>)
  | ranked(corrections: List<Hundredths?>, placings: List<Placing>, thin_links: List<Int>)

pub fn report_on(sheet: OwnSheet, interviews: Interviews) -> Report uses nothing {
  claim (result is :ranked(_, _, _)) == are_all_joined(sheet.applicants, sheet.scorers())
  claim match result {
    :no_chain(apart, proposed) => apart == groups(sheet) and proposed == joining_readings(sheet)
    :ranked(corrections, _, thin) => thin == thin_links(sheet)
      and corrections.size == sheet.reviewers.size
      and every reviewer, correction in corrections {
        (correction is not none) == sheet.scorers().has(reviewer)
      }
  }

  claim if result is :ranked(_, _, _) { Fit(sheet) returns _ }

  // Everyone who has a score is ranked, once.
  claim if result is :ranked(_, placings, _) {
    placings == rank(field_of(sheet, Fit(sheet)), interviews)
      and is_permutation(
        placings.map(placing => placing.averages.name),
        sheet.applicants.filter(file => file.reader_count() > 0).map(file => file.name),
      )
  }

  apart = groups(sheet)
  if apart.size > 1 { return :no_chain(apart, joining_readings(sheet)) }
  fit = Fit(sheet)
  scorers = sheet.scorers()
  corrections = List.filled_by(sheet.reviewers.size, reviewer => {
    if scorers.has(reviewer) { some(fit.correction(reviewer)) } else { none }
  })

  field = field_of(sheet, fit)
  placings = rank(field, interviews)
  proof {
    placed = placings.map(placing => placing.averages)
    permutation_map(placed, field, own => own.name)
    prove placed.map(own => own.name) == placings.map(placing => placing.averages.name)
  }

  :ranked(corrections, placings, thin_links(sheet))
}

fn field_of(sheet: OwnSheet, fit: Fit) -> List<Averages> {
  claim result.map(own => own.name)
    == sheet.applicants.filter(file => file.reader_count() > 0).map(file => file.name)

  sheet.applicants.filter(file => file.reader_count() > 0).map(file => averages(file, fit))
}

fn averages(file: Applicant, fit: Fit) -> Averages {
  Averages {
    name: file.name,
    corrected: fit.corrected_average(file),
    raw: divide_rounded(file.total(), file.reader_count()),
  }
}

// Reordering the applicants changes nobody's correction, score, place or mark.
pub proof fn applicant_order_is_ignored(a: OwnSheet, b: OwnSheet, interviews: Interviews) {
  require a.reviewers == b.reviewers and is_permutation(a.applicants, b.applicants)
  require report_on(a, interviews) returns _ and report_on(b, interviews) returns _
  claim if report_on(a, interviews) is :ranked(corrections, placings, _) {
    report_on(b, interviews) is :ranked(same, reordered, _)
      and same == corrections
      and every placing in placings { reordered.has(placing) }
  }

  if not are_all_joined(a.applicants, a.scorers()) { return }
  prove every one in b.scorers() { a.scorers().has(one) }
  prove every one in a.scorers() { b.scorers().has(one) }
  prove every one in b.scorers(), other in b.scorers() { are_joined(b.applicants, one, other) } by {
    joins_last(a.applicants, b.applicants, one, other)
  }

  prove report_on(a, interviews) is :ranked(_, _, _)
    and report_on(b, interviews) is :ranked(_, _, _)
  fit_ignores_applicant_order(a, b)
  fit = Fit(a)
  rank_ignores_order(field_of(a, fit), field_of(b, fit), interviews)
}
