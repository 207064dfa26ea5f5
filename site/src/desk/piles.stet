import ../parts/face { Face }
import ../parts/words { signed_points }
import ../rules/assignment { Reading }
import ../rules/people { Reviewer }
import ../rules/tenths { Tenths }
import ./desk
import ./file_card { FileCard }

// `added` has each reviewer's correction, if there is one.
pub view Piles(added: List<Tenths>?) {
  <div class="piles">
    for reviewer in Reviewer.all {
      pile = desk.search.assignment.pile(reviewer)
      <div class="pile by-{reviewer.name}">
        <Face reviewer={reviewer} harshness={desk.search.harshness[Int(reviewer)]}/>
        <span class="reviewer">{reviewer.label}</span>
        <span class="correction">
          if added is some(all) {
            "{signed_points(all[Int(reviewer)])} each"
          } else {
            "uncorrected"
          }
        </span>
        <ul aria-label="{reviewer.label}’s files" tabindex="-1">
          for file in pile { <li><FileCard reading={Reading { file, reviewer }}/></li> }
        </ul>
        if pile.is_empty() { <p class="idle">"Nothing to read"</p> }
      </div>
    }
  </div>
}
