import icons { Icon }
import ../desk/desk
import ../desk/gaps { Gaps }
import ../desk/links { Links }
import ../desk/piles { Gesture, Piles }
import ../desk/tempers { Tempers }
import ../parts/method_picker { MethodPicker }
import ../parts/picker { Picker }
import ../parts/shortlist { Shortlist }
import ../rules/chains { groups }
import ../rules/outcome { decide }
import ../rules/ranking { Method }

pub view Sharing() {
  <section id="sharing">
    <div class="prose">
      <h2>"Your turn to chair"</h2>
      <p>
        "Here’s the whole committee. Stone and Brook are harsh, Marsh and Vale are generous, and "
        "Stone has the four best files. Neither the raw scores nor leveling will find the right six."
      </p>
      <p class="try">
        "Drag a file onto another pile to have it read twice. How few extra readings do you need "
        "before everyone can be compared?"
        <span class="touch-only">" (Rest your finger on a file to lift it.)"</span>
      </p>
    </div>
    <Figure/>
    <div class="prose">
      <p>
        "Three will do, if they’re the right three. Stone and Vale never have to read the same "
        "file, so long as Stone shares one with Marsh, Marsh with Brook, and Brook with Vale. The "
        "gaps add up along the chain."
      </p>
      <p>
        "But if Stone only ever shares with Marsh, and Brook only with Vale, then no amount of "
        "extra reading helps. You have two committees, and this page won’t pretend to know which "
        "of them is harsher."
      </p>
      <p>
        "Real readers also have tastes. One is charmed by a research plan that leaves another cold. "
        "If that happens on the only file that they share, the disagreement is mistaken for "
        "harshness, and a whole pile pays for it. A chain makes comparison "<em>"possible"</em>
        ". It takes more shared files to make it "<em>"reliable"</em>"."
      </p>
      <p class="try">
        <a href="#desk">"Back at the desk"</a>
        ", turn up personal taste, and watch the estimates drift from the truth. Can you share "
        "enough files to pull them back?"
      </p>
    </div>
  </section>
}

view Figure() {
  var gesture = Gesture.share
  var method = Method.overlaps
  live outcome = decide(desk.search, @method)

  <figure id="desk" tabindex="-1">
    <div class="controls">
      <div class="row">
        <Picker
          label="What dragging does"
          choices={Gesture.all}
          label_of={choice => choice.label}
          chosen={@gesture}
          on.pick={@gesture = value}
        />
        <button class="ghost" disabled={not desk.can_undo} on.click={desk.undo()}>
          <Icon name={icons.undo_2}/>"Undo"
        </button>
        <button class="ghost" disabled={desk.is_untouched} on.click={desk.start_over()}>
          "Reset"
        </button>
      </div>
      <MethodPicker choices={Method.all} method={edit @method}/>
    </div>
    <div class="with-shortlist">
      <div>
        <Links sheet={desk.sheet}/>
        <Piles gesture={@gesture} added={if @method is :raw { none } else { @outcome?.added }}/>
        <div class="news">
          <p class="notice" class.refused={desk.was_refused} role="status">{desk.notice}</p>
          <b class="workload">"{desk.search.assignment.reading_count()} readings"</b>
        </div>
      </div>
      if @outcome is some(outcome) {
        <div>
          <Shortlist search={desk.search} outcome={outcome}/>
          if groups(desk.sheet).size > 1 { <Assumption method={@method}/> }
        </div>
      } else {
        <NoShortlist/>
      }
    </div>
    <div class="with-shortlist workings">
      <Gaps search={desk.search}/>
      <Tempers/>
    </div>
  </figure>
}

// The two naive methods rank any sheet, so the page says that they haven't measured anything.
view Assumption(method: Method) {
  <p class="assumption">
    "This list assumes that "
    if method is :raw { "the reviewers are equally harsh" } else { "the piles are equally strong" }
    ". With no chain to join everyone, the scores can’t tell you whether they are."
  </p>
}

view NoShortlist() {
  live apart = groups(desk.sheet)

  <div class="no-shortlist">
    <h3>"The shortlist"</h3>
    <p class="tally">"No fair answer"</p>
    <p>
      "No chain of shared files joins these {@apart.size} groups, so there’s no telling which is harsher."
    </p>
    <ul>
      for group in @apart key group[0] {
        <li>
          for reviewer in group {
            <span class="reviewer by-{reviewer.name}">{reviewer.label}</span>" "
          }
        </li>
      }
    </ul>
    <p>"Share a file between two of them."</p>
  </div>
}
