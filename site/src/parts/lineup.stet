import ../rules/people { Candidate, name_of, shortlist_size }

// A bar for each candidate, in order of merit. `amounts` is indexed by candidate.
pub view Lineup(
  by_merit: List<Candidate>,
  amounts: List<Int>,
  tallest: Int,
  unit: Str,
  label: Str,
) {
  <ol class="lineup" aria-label={label}>
    for place, file in by_merit key file {
      <li class.deserving={place < shortlist_size}>
        <div class="name">{name_of(file)}</div>
        <div class="track">
          <div class="bar" style.flex-basis="{100 * amounts[file] / tallest}%"></div>
          <div class="amount">"{amounts[file]}{unit}"</div>
        </div>
      </li>
    }
  </ol>
}
