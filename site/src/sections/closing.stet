import ../rules/search { max_harshness }

pub view Closing() {
  <section id="closing" class="prose">
    <h2>"Before you deal the files"</h2>
    <ol>
      <li>
        <b>"Shuffle. "</b>
        "If you sort the piles by specialty or by pedigree, don’t level their averages afterward."
      </li>
      <li>
        <b>"Draw the chain. "</b>
        "Put a dot on paper for each reviewer, and a line between any two who share a file. If the "
        "drawing falls into pieces, so will your ranking."
      </li>
      <li>
        <b>"Rotate partners. "</b>
        "It costs no more than fixed pairs, and it keeps any one disagreement from counting for much."
      </li>
      <li>
        <b>"Reread near the line. "</b>
        "Sixth and seventh place may be closer together than any correction can measure."
      </li>
    </ol>
    <p>
      "Ines will never learn who read her file. The letter will say that the field was exceptionally "
      "strong this year. A few shared readings are how you’d know whether that was the reason."
    </p>
    <aside aria-label="About the model">
      <p>
        <b>"The model. "</b>
        "A score is the candidate’s merit, less the reviewer’s harshness, plus that reviewer’s taste "
        "for that file. “Use shared files” finds the differences in harshness that best fit the "
        "visible scores, by least squares. Invented files are ranked to a tenth of a point, and "
        "their ties go by the alphabet. In the invented committees, every harshness from "
        "−{max_harshness} to {max_harshness} is equally likely, and their results are never rounded "
        "to 0%, 100% or a perfect 6.0."
      </p>
      <p>
        <b>"What it leaves out. "</b>
        "Real merit isn’t one number. Real reviewers also differ in how widely they spread their "
        "scores, and they tire. And no overlap can reveal a prejudice that the whole committee shares."
      </p>
    </aside>
  </section>
}
