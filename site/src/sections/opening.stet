import ../parts/face { Face }
import ../parts/words { ordinal, points }
import ../rules/assignment { Reading }
import ../rules/outcome { decide }
import ../rules/people { Candidate, Reviewer, candidate_count }
import ../rules/story

const ines: Candidate = 8

pub view Opening() {
  <header id="opening">
    <div>
      <h1>"The Luck "<em>"of the"</em>" Reader"</h1>
      <p class="lede">
        "Ines is the fourth best of twenty-four applicants, and six will be interviewed. Whether "
        "she’s one of them depends on whose desk her file lands on."
      </p>
      <p class="lede quiet">
        "This is an essay about shortlists that describe the committee more than the candidates, "
        "and how a few shared files can fix them."
      </p>
    </div>
    <HandOver/>
  </header>
}

view HandOver() {
  var search = story.even_piles(story.habits)
  live reader = @search.assignment.readers(ines)[0]
  live outcome = decide(@search, :raw) else panic("raw scores always give a ranking")
  live is_invited = @outcome.is_shortlisted(ines)

  fn hand_to(reviewer: Reviewer) {
    if reviewer != @reader {
      @search.reassign(Reading { file: ines, reviewer: @reader }, :move(reviewer))
    }
  }

  <div class="hand-over">
    <div class="folder" aria-live="polite">
      <div class="page">
        <small>"Faculty application"</small>
        <p class="applicant">"Ines"</p>
        <dl>
          <div><dt>"Read by"</dt><dd class="reviewer by-{@reader.name}">{@reader.label}</dd></div>
          <div><dt>"Score"</dt><dd>{points(@outcome.score_of(ines))}</dd></div>
          <div>
            <dt>"Ranked"</dt><dd>"{ordinal(@outcome.place_of(ines))} of {candidate_count}"</dd>
          </div>
        </dl>
        <div class="writing">
          <p class="stamp" class.invited={@is_invited} key={@reader}>
            if @is_invited { "Interview" } else { "Rejected" }
          </p>
        </div>
      </div>
    </div>
    <p id="hand-to">"Hand the very same file to"</p>
    <div class="choices" role="group" aria-labelledby="hand-to">
      for reviewer in Reviewer.all {
        <button
          class="by-{reviewer.name}"
          aria-pressed={reviewer == @reader}
          on.click={hand_to(reviewer)}
        >
          <Face reviewer={reviewer} harshness={@search.harshness[Int(reviewer)]}/>
          {reviewer.label}
        </button>
      }
    </div>
  </div>
}
