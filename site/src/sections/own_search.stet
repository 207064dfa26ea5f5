// A real committee's scores. Nothing is known of their merit, so nothing here is gold.
import ../desk/desk
import ../own/findings { Findings }
import ../parts/sliders { Slider }
import ../rules/own/places { Interviews, max_interviews }
import ../rules/own/scores { max_applicants, max_reviewers, min_reviewers }
import ../rules/people { Reviewer, candidates, name_of }
import ../rules/sheet { Sheet }

const hint = "Applicant,Ash,Birch,Cedar\nAnn,3,4\nBen,3.5\nCy,,4.5,4"

pub view OwnSearch() {
  <section id="own">
    <div class="prose">
      <h2>"Your own search"</h2>
      <p>
        "A spreadsheet will level your committee’s averages, but it won’t use your shared files. "
        "Type your scores here, or paste them from that spreadsheet. They never leave this page, "
        "and they’re gone when you reload it."
      </p>
    </div>
    <Figure/>
  </section>
}

fn written_out(sheet: Sheet) -> Text {
  var text = "Applicant,{Reviewer.all.map(reviewer => reviewer.label).join(",")}"
  for file in candidates() {
    cells =
      Reviewer.all.map(reviewer => sheet.score(reviewer, file).map(score => "{score}") else "")
    text.add("\n{name_of(file)},{cells.join(",")}")
  }

  text
}

view Figure() {
  var text = ""
  var interviews: Interviews = 6

  <figure>
    // A browser may save a field that it can fill in, and send away one that it checks the spelling
    // of.
    <label>
      "Your scores"
      <textarea
        placeholder={hint}
        aria-describedby="own-form"
        wrap="off"
        autocomplete="off"
        autocapitalize="off"
        spellcheck="false"
        value={edit @text}
      ></textarea>
    </label>
    <p id="own-form" class="form">
      "Begin with a heading and {min_reviewers} to {max_reviewers} reviewers’ names. Then give up "
      "to {max_applicants} applicants a line each, with a score from 0 to 100 under each reviewer "
      "who read the file. Put commas or tabs between the cells. Reviewers’ copies may be stacked, "
      "one under another. Lines with the same name are one applicant, so namesakes need different "
      "names. Leave out averages, totals and ID columns, and leave a cell blank, not 0, for an "
      "unread file."
    </p>
    <div class="controls">
      <Slider
        label="Interviews"
        reading="{@interviews}"
        low={1}
        high={max_interviews}
        at={@interviews}
        on.slide={@interviews = value}
      />
      <div class="copy">
        <button aria-describedby="own-copy" on.click={@text = written_out(desk.sheet)}>
          "Copy the desk’s scores"
        </button>
        <small id="own-copy">"This replaces what’s in the box, without asking."</small>
      </div>
    </div>
    <Findings text={@text} interviews={@interviews}/>
  </figure>
}
