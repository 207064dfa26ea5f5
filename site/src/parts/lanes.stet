// A lane for each reviewer's pile. Each file's stem is rooted at its merit, and bends to its score.
import ../rules/outcome { Outcome }
import ../rules/people { Reviewer, name_of, shortlist_size }
import ../rules/search { Search }
import ../rules/tenths { Tenths }
import ./all_scores { AllScores }
import ./words { points }

// The axis has room for the lowest and highest scores that the essay's sliders can bring about.
const lowest = 130
const highest = 940

// Returns where a score goes, as a percentage of the axis.
pub fn across(score: Tenths) -> F64 { 100.0 * F64(score - lowest) / F64(highest - lowest) }

// Neighbors take turns at three heights, so that close scores don't hide each other.
fn down(place_in_pile: Int) -> Int { 20 + 25 * (place_in_pile % 3) }

// `heading` is drawn beside each lane.
pub view Lanes(search: Search, outcome: Outcome, heading: view(Reviewer)) {
  live cutoff =
    (outcome.standings[shortlist_size - 1].score + outcome.standings[shortlist_size].score) / 2

  <div class="lanes">
    for reviewer in Reviewer.all {
      <div class="lane by-{reviewer.name}">
        <div class="heading">heading(reviewer)</div>
        <div class="field">
          <div class="invited" style.left="{across(@cutoff)}%">
            if reviewer == Reviewer.all[0] { <span>"Shortlisted"</span> }
          </div>
          <Stems search={search} outcome={outcome} reviewer={reviewer}/>
        </div>
      </div>
    }
    <div class="lane"><div></div><Axis/></div>
    <AllScores search={search} outcome={outcome}/>
  </div>
}

view Stems(search: Search, outcome: Outcome, reviewer: Reviewer) {
  live pile = search.assignment.pile(reviewer).sorted_by(file => search.merits[file])

  <svg viewBox="0 0 100 100" preserveAspectRatio="none" aria-hidden="true">
    for place, file in @pile key file {
      root = across(10 * search.merits[file])
      <path d="M {root} 100 Q {root} {down(place)} {across(outcome.score_of(file))} {down(place)}"/>
    }
  </svg>
  for place, file in @pile key file {
    score = outcome.score_of(file)
    summary = "{name_of(file)}: merit {search.merits[file]}, score {points(score)}"
    <span
      class="tag plotted"
      class.deserving={search.deserving().has(file)}
      role="img"
      aria-label={summary}
      data-tip={summary}
      style.left="{across(score)}%"
      style.top="{down(place)}%"
    >
      {name_of(file)[..1]}<span class="rest">{name_of(file)[1..]}</span>
    </span>
  }
}

pub view Axis() {
  <div class="axis" aria-hidden="true">
    for score in 20..=90 by 10 { <span style.left="{across(10 * score)}%">"{score}"</span> }
  </div>
}
