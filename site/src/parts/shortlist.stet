import ../rules/outcome { Outcome }
import ../rules/people { name_of, shortlist_size }
import ../rules/search { Search }
import ./words { names, points }

pub view Shortlist(search: Search, outcome: Outcome) {
  live missed = outcome.missed(search)
  live tied = outcome.lost_the_tie()

  <div class="shortlist">
    <h3>"The shortlist"</h3>
    <p class="tally" class.perfect={@missed.is_empty()} aria-live="polite">
      "{shortlist_size - @missed.size} of the best {shortlist_size}"
    </p>
    <ol>
      for standing in outcome.shortlist() {
        <li>
          <span class="tag" class.deserving={search.deserving().has(standing.file)}>
            {name_of(standing.file)}
          </span>
          <span class="readers">
            for reader in search.assignment.readers(standing.file) {
              " "<span class="reviewer by-{reader.name}">{reader.label}</span>
            }
          </span>
          " "<b>{points(standing.score)}</b>
        </li>
      }
    </ol>
    <div class="remarks">
      <p class="missed">
        if @missed.is_empty() {
          "Everyone here deserves it."
        } else {
          "Passed over: " <b>{names(@missed)}</b> "."
        }
      </p>
      if not @tied.is_empty() {
        <p class="tie">"{names(@tied)} tied for sixth, and lost to the alphabet."</p>
      }
    </div>
  </div>
}
