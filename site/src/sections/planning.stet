import ../contest/contest { Cell, committee_count }
import ../contest/results { Results }
import ../desk/desk
import ../parts/lineup { Lineup }
import ../parts/picker { Picker }
import ../parts/sliders { TasteSlider }
import ../rules/plans { Plan }
import ../rules/story
import ../rules/trials { Deal }

pub view Planning() {
  <section id="planning">
    <div class="prose">
      <h2>"Which plans are fair?"</h2>
      <p>
        "Any plan can get lucky once. So let’s send the same twenty-four people before "
        "{committee_count} different committees, each with its own harshness and tastes, and count "
        "how many of the best six get an interview."
      </p>
      <p class="try">
        "Pick a result to see each candidate’s chances. In a fair search, the gold bars would all "
        "reach 100%."
      </p>
    </div>
    <Figure/>
    <div class="prose">
      <p>
        "Compare the two plans that cost 48 readings. Fixed pairs do just as much work as rotating "
        "pairs, and still can’t say how one pair compares with the other. Four common files join "
        "everyone, for only 36."
      </p>
      <p>
        "Now switch to random piles. Leveling becomes a respectable bet, since a shuffle tends to "
        "make its assumption true, and with strong tastes it can even beat a thin chain. But "
        "without shared files, you’ll never know whether this was the year that the bet lost."
      </p>
    </div>
  </section>
}

view Figure() {
  var chosen = Cell { entrant: :plan(:alone), method: :leveled }

  <figure>
    <div class="controls">
      <Picker
        label="How the files are dealt"
        choices={Deal.all}
        label_of={deal => deal.label}
        chosen={contest.deal}
        on.pick={contest.set_deal(value)}
      />
      <TasteSlider taste={contest.taste} on.slide={contest.set_taste(value)}/>
    </div>
    <h3>"How many of the best six are invited, on average"</h3>
    <Results chosen={edit @chosen}/>
    <Chances cell={@chosen}/>
    <figcaption>
      "Every plan faces the same committees, and the files are shuffled for each one. With one strong "
      "pile, the best four stay where the plan has them, which is with Stone unless you’ve moved them."
    </figcaption>
  </figure>
}

fn put_on_desk(plan: Plan) {
  desk.adopt(plan)
  Window.focus("desk")
  Window.scroll_to("desk")
}

view Chances(cell: Cell) {
  <div class="row">
    <h3>"Chance of an interview · {cell.entrant.label()} · {cell.method.label}"</h3>
    if cell.entrant is :plan(plan) {
      <button class="small end" on.click={put_on_desk(plan)}>"Put this plan on the desk"</button>
    }
  </div>
  if contest.tally(cell) is some(tally) {
    <Lineup
      by_merit={story.by_merit()}
      amounts={tally.chances()}
      tallest={100}
      unit="%"
      label="Each candidate’s chance of an interview"
    />
  } else if contest.is_current(cell) {
    <p class="empty">
      "Some of these reviewers have no chain of shared files between them, so this method gives no shortlist."
    </p>
  }
}
