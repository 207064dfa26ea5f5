import ../rules/people { Reviewer }
import ../rules/search { Harshness }

// A reviewer, who frowns or smiles according to their harshness.
pub view Face(reviewer: Reviewer, harshness: Harshness) {
  live frown = F64(harshness) / 6.0

  <svg class="face by-{reviewer.name}" viewBox="0 0 40 40" aria-hidden="true">
    <circle class="head" cx="20" cy="20" r="19"/>
    <path class="eyes" d="M 14 19 v 0.5 M 26 19 v 0.5"/>
    <path d="M 10 13 l 6 {@frown} M 30 13 l -6 {@frown}"/>
    <path d="M 13 {28.0 + @frown / 2.0} q 7 {-3.0 * @frown} 14 0"/>
  </svg>
}
