// The results of trying every plan with every method.
import ../desk/desk
import ../rules/assignment { Assignment }
import ../rules/plans { Plan }
import ../rules/ranking { Method }
import ../rules/search { Taste }
import ../rules/trials { Deal, Tally, invent_committees, run_trials }

pub const committee_count = 300

pub type Entrant = plan(Plan) | your_desk
pub data Cell { entrant: Entrant, method: Method }

data Conditions { assignment: Assignment, deal: Deal, taste: Taste }
data Finding { conditions: Conditions, tally: Tally? }

pub var deal = Deal.lopsided
pub var taste: Taste = 6
var findings = Map<Cell, Finding>()

live committees = invent_committees(committee_count)

pub fn set_deal(chosen: Deal) { @deal = chosen }

pub fn set_taste(chosen: Taste) { @taste = chosen }

pub fn entrants() -> List<Entrant> {
  Plan.all.map(plan => Entrant.plan(plan)) + [Entrant.your_desk]
}

pub fn Entrant.label(self) -> Text {
  if self is :plan(plan) { plan.label } else { "Your desk" }
}

pub fn Entrant.summary(self) -> Text {
  if self is :plan(plan) { plan.summary } else { "As you left it, above" }
}

pub fn assignment_of(entrant: Entrant) -> Assignment {
  if entrant is :plan(plan) { plan.assignment() } else { desk.search.assignment }
}

// A cell keeps its last result until the next is ready, so that its bar slides instead of blinking.
pub fn tally(cell: Cell) -> Tally? { @findings.get(cell)?.tally }

pub fn is_current(cell: Cell) -> Bool { @findings.get(cell)?.conditions == conditions_for(cell) }

fn conditions_for(cell: Cell) -> Conditions {
  Conditions { assignment: assignment_of(cell.entrant), deal: @deal, taste: @taste }
}

// This does one cell a frame, so that the page keeps answering.
task bring_up_to_date {
  restart on @deal, @taste, desk.search.assignment

  for entrant in entrants() {
    for method in Method.all {
      cell = Cell { entrant, method }
      if is_current(cell) { continue }
      _ = await Window.next_frame()
      @findings[cell] = Finding {
        conditions: conditions_for(cell),
        tally: run_trials(@committees, assignment_of(entrant), method, @deal, @taste),
      }
    }
  }
}
