import ../parts/lanes { Lanes }
import ../parts/shortlist { Shortlist }
import ../parts/sliders { HarshnessSlider }
import ../rules/outcome { decide }
import ../rules/story

pub view Harshness() {
  <section id="harshness">
    <div class="prose">
      <h2>"One hard marker"</h2>
      <p>
        "Professors Stone, Marsh, Brook and Vale get six files each. For now they’re perfect judges, "
        "so every score is exactly the candidate’s merit, and the right six are invited."
      </p>
      <p>
        "But nobody has said what a 70 means. Suppose that Stone saves her seventies for geniuses. "
        "She isn’t careless or biased, and she still puts her own pile in exactly the right order. "
        "She just writes smaller numbers."
      </p>
      <p class="try">
        "Slide Stone to the left, and watch the shortlist. How little does it take?"
      </p>
    </div>
    <Figure/>
    <div class="prose">
      <p>
        "Seven points is plenty to cost Ines her interview. By thirteen Uma is gone too, and nobody "
        "in Stone’s pile has a chance. Generosity does the same harm to different people: every "
        "file that a kind reader lifts onto the list pushes someone else’s off it."
      </p>
      <p>
        "If you make all four equally harsh, the right six come back. Only the "
        <em>"differences"</em>
        " between readers matter."
      </p>
    </div>
  </section>
}

view Figure() {
  var search = story.even_piles([0, 0, 0, 0])
  live outcome = decide(@search, :raw) else panic("raw scores always give a ranking")

  <figure>
    <div class="with-shortlist">
      <Lanes search={@search} outcome={@outcome}>
        view heading(reviewer) {
          <HarshnessSlider
            reviewer={reviewer}
            harshness={@search.harshness[Int(reviewer)]}
            on.slide={@search.harshness[Int(reviewer)] = value}
          />
        }
      </Lanes>
      <Shortlist search={@search} outcome={@outcome}/>
    </div>
    <figcaption>
      "Each stem is rooted at the candidate’s true merit, and bends to the score that they’re given."
    </figcaption>
  </figure>
}
