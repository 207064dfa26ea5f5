// The reader guesses one gap from the committee's side of the table, so this draws only a Sheet.
import ../parts/lanes { Axis, across }
import ../parts/sliders { Slider }
import ../rules/assignment { Reading }
import ../rules/overlaps { harshness_gap }
import ../rules/people { Candidate, Reviewer, candidates, name_of }
import ../rules/sheet { Sheet }
import ../rules/story
import ../rules/tenths { Tenths }

const ada: Candidate = 0
const widest_guess = 22

pub view Guessing() {
  <section id="guessing">
    <div class="prose">
      <h2>"What the scores can’t say"</h2>
      <p>
        "You might hope for a cleverer formula. So take a seat on the committee, where nothing is "
        "gold, and look at a new set of scores. Stone and Marsh both average about 54. Are they "
        "two similar readers with similar piles? Or is one of them a hard marker with a wonderful pile?"
      </p>
      <p class="try">
        "Try a few guesses, and see whether the scores ever object. Then have Marsh read one of "
        "Stone’s files, and guess again."
      </p>
    </div>
    <Figure/>
    <div class="prose">
      <p>
        "Two piles with nothing in common are like two rulers with their zeros sawn off. You can "
        "slide one along the other as far as you like. No formula can recover the gap, because it "
        "was never written down."
      </p>
      <p>
        "One shared file pins the rulers together. Ada is the same person on both desks, so the "
        "difference between her two scores has to come from her readers."
      </p>
    </div>
  </section>
}

fn scores(is_shared: Bool) -> Sheet {
  var search = story.hidden_harshness()
  if is_shared {
    search.reassign(Reading { file: ada, reviewer: :stone }, :share(:marsh)) catch _ {
      panic("only Stone has Ada's file")
    }
  }

  search.sheet()
}

fn describe(guess: Int) -> Text {
  if guess == 0 { return "Stone marks just as Marsh does" }
  "Stone marks {guess.abs()} {if guess > 0 { "lower" } else { "higher" }} than Marsh"
}

// A reviewer's files and their scores with some points added, from the lowest up.
fn shifted(sheet: Sheet, reviewer: Reviewer, added: Int) -> List<(Candidate, Tenths)> {
  pile = candidates()
    .filter_map(file => sheet.score(reviewer, file).map(score => (file, 10 * (score + added))))
  pile.sorted_by(((_, score)) => score)
}

view Figure() {
  var guess = 0
  var is_shared = false
  live sheet = scores(@is_shared)
  live misfit = harshness_gap(@sheet, :stone, :marsh).map(gap => (gap / 10 - @guess).abs())

  <figure class.fits={@misfit == 0} class.objects={(@misfit else 0) > 0}>
    <div class="controls">
      <Slider
        label="Your guess"
        reading={describe(@guess)}
        low={-widest_guess}
        high={widest_guess}
        at={@guess}
        on.slide={@guess = value}
      />
      <label>
        <input type="checkbox" role="switch" checked={edit @is_shared}/>"Marsh reads Ada’s file too"
      </label>
    </div>
    <div>
      <div class="rulers">
        if (@sheet.score(:stone, ada), @sheet.score(:marsh, ada)) is (some(upper), some(lower)) {
          <Thread from={across(10 * (upper + @guess))} to={across(10 * lower)}/>
        }
        <Ruler reviewer={:stone} pile={shifted(@sheet, :stone, @guess)} is_shared={@is_shared}/>
        <Ruler reviewer={:marsh} pile={shifted(@sheet, :marsh, 0)} is_shared={@is_shared}/>
      </div>
      <Axis/>
    </div>
    <p class="answer" aria-live="polite">
      match @misfit {
        none => "That fits every score. So does every other guess."
        some(0) => "That fits every score, and no other guess does."
        some(
          misfit
        ) => "That can’t be right. It puts Ada {misfit.with_noun("point", "points")} away from herself."
      }
    </p>
    <figcaption>
      "Both piles are drawn on Marsh’s scale, as they’d be if your guess were right."
    </figcaption>
  </figure>
}

view Thread(from: F64, to: F64) {
  <svg viewBox="0 0 100 100" preserveAspectRatio="none" aria-hidden="true">
    <path d="M {from} 0 C {from} 70 {to} 30 {to} 100"/>
  </svg>
}

view Ruler(reviewer: Reviewer, pile: List<(Candidate, Tenths)>, is_shared: Bool) {
  <div class="ruler by-{reviewer.name}">
    <span class="reviewer">"{reviewer.label}’s pile"</span>
    <div
      class="wood"
      style.left="{across(pile[0].1 - 20)}%"
      style.right="{100.0 - across(pile[pile.size - 1].1 + 20)}%"
    ></div>
    for place, (file, score) in pile key file {
      <div
        class="mark"
        style.--stem="{42 + 22 * (place % 3)}%"
        class.shared={is_shared and file == ada}
        style.left="{across(score)}%"
      >
        <span class="tag">
          {name_of(file)[..1]}<span class="rest">{name_of(file)[1..]}" {score / 10}"</span>
        </span>
      </div>
    }
  </div>
}
