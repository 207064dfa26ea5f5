import fields { Fields }
import extra/data_table { Table, column }
import ../rules/people { shortlist_size }
import ../rules/ranking { Method }
import ./contest { Cell }

// `place` is among the contest's entrants.
data Row { place: Int, plan: Text, readings: Int }
Row is Fields

fn row_at(place: Int) -> Row {
  entrant = contest.entrants()[place]
  Row { place, plan: entrant.label(), readings: contest.assignment_of(entrant).reading_count() }
}

pub view Results(edit chosen: Cell) {
  live rows = List.filled_by(contest.entrants().size, place => row_at(place))
  live columns = [
    column("plan", "Plan", sortable: false, cell_class: "wrap"),
    column("readings", "Readings", sortable: false),
  ] + Method.all.map(method => column(method.name, method.label, has_data: false))
  live table = data_table.table(@rows, row => row.plan, @columns)

  <Table
    table={@table}
    label="How many of the best six each plan finds"
    cards={false}
    class="results"
  >
    view cell(row, field) {
      entrant = contest.entrants()[row.place]
      if Method.from_name(field) is some(method) {
        <Result cell={Cell { entrant, method }} chosen={edit @chosen}/>
      } else if field == "plan" {
        <b>{row.plan}</b>" "<small>{entrant.summary()}</small>
      } else {
        "{row.readings}"
      }
    }
  </Table>
}

view Result(cell: Cell, edit chosen: Cell) {
  live found = contest.tally(cell)?.found()
  live is_current = contest.is_current(cell)
  live figure = match @found {
    some(tenths) => "{tenths / 10}.{tenths % 10}"
    none => if @is_current { "No chain" } else { "…" }
  }

  <button
    class="plain result"
    class.stale={not @is_current}
    aria-label="{cell.entrant.label()}, {cell.method.label}: {@figure}"
    aria-pressed={@chosen == cell}
    on.click={@chosen = cell}
  >
    <span class.muted={@found is none}>{@figure}</span>
    if @found is some(tenths) {
      <span class="seats">
        <span class="filled" style.width="{10 * tenths / shortlist_size}%"></span>
      </span>
    }
  </button>
}
