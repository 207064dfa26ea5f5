import ../parts/lanes { Lanes }
import ../parts/method_picker { MethodPicker }
import ../parts/shortlist { Shortlist }
import ../parts/sliders { HarshnessSlider, Slider }
import ../parts/words { points, signed_points }
import ../rules/outcome { decide }
import ../rules/people { shortlist_size }
import ../rules/ranking { Method, average }
import ../rules/search { Harshness }
import ../rules/story { Stars, fewest_stars }

pub view Leveling() {
  <section id="leveling">
    <div class="prose">
      <h2>"The obvious repair"</h2>
      <p>
        "Someone notices that Stone’s average is twelve points below everyone else’s, and proposes "
        "a fix that takes one column in a spreadsheet. Shift each reviewer’s scores up or down "
        "until all four have the same average."
      </p>
      <p class="try">
        "Level the averages, and see it work. Then put more of the best files in Stone’s pile."
      </p>
    </div>
    <Figure/>
    <div class="prose">
      <p>
        "The repair worked because we had rigged the deal, so that every pile was equally strong. "
        "Leveling "<em>"assumes"</em>" that. It takes any high average for generosity, and docks "
        "the whole pile."
      </p>
      <p>
        "Real piles are small, and are often sorted by specialty, so one of them can easily hold "
        "most of the year’s stars. Give Stone all six, and make her perfectly fair. The raw scores "
        "now get every name right, and the correction throws out five of them for keeping good company."
      </p>
    </div>
  </section>
}

view Figure() {
  var method = Method.raw
  var harshness: Harshness = 12
  var stars: Stars = fewest_stars
  live search = story.strong_pile([@harshness, 0, 0, 0], @stars)
  live outcome = decide(@search, @method) else panic("only shared files can refuse")

  <figure>
    <div class="controls">
      <MethodPicker choices={[:raw, :leveled]} method={edit @method}/>
      <Slider
        label="Stone’s pile"
        reading="has {@stars} of the best {shortlist_size}"
        low={fewest_stars}
        high={shortlist_size}
        at={@stars}
        on.slide={@stars = value}
      />
      <HarshnessSlider reviewer={:stone} harshness={@harshness} on.slide={@harshness = value}/>
    </div>
    <div class="with-shortlist">
      <Lanes search={@search} outcome={@outcome}>
        view heading(reviewer) {
          given = average(@search.sheet().scores_by(reviewer)) else panic("each pile has six files")
          <p class="pile-average">
            <span class="reviewer">{reviewer.label}</span>" averages {points(given)}"
            if @method is :leveled {
              " "<b>"{signed_points(@outcome.added[Int(reviewer)])} for each file"</b>
            }
          </p>
        }
      </Lanes>
      <Shortlist search={@search} outcome={@outcome}/>
    </div>
    <figcaption>
      "Stone trades her weakest files for the others’ strongest. The files move, but each stem stays "
      "rooted at the same merit."
    </figcaption>
  </figure>
}
