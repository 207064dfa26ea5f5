// Sets the page's estimate for each two reviewers beside the truth.
import fields { Fields }
import extra/data_table { Table, column }
import ../parts/words { listed, points }
import ../rules/chains { find_chain }
import ../rules/overlaps { harshness_gap }
import ../rules/people { Reviewer, pairs }
import ../rules/search { Search }
import ../rules/tenths { Tenths }

data Gap { pair: Text, chain: Text, estimate: Text?, truth: Text }
Gap is Fields

fn describe_chain(chain: [Reviewer]) -> Text {
  between = chain[1..chain.size - 1]
  if between.is_empty() { "Direct" } else { "Through {listed(between.map(via => via.label))}" }
}

fn who_is_harsher(a: Reviewer, b: Reviewer, gap: Tenths) -> Text {
  if gap == 0 { return "Neither" }
  "{if gap > 0 { a.label } else { b.label }} by {points(gap.abs())}"
}

fn gaps(search: Search) -> List<Gap> {
  sheet = search.sheet()
  pairs().map(((a, b)) => Gap {
    pair: "{a.label} or {b.label}",
    chain: find_chain(sheet, a, b).map(chain => describe_chain(chain)) else "None",
    estimate: harshness_gap(sheet, a, b).map(gap => who_is_harsher(a, b, gap)),
    truth: who_is_harsher(a, b, 10 * (search.harshness[Int(a)] - search.harshness[Int(b)])),
  })
}

pub view Gaps(search: Search) {
  live columns = [
    column("pair", "Who’s harsher?", sortable: false),
    column("chain", "Chain", sortable: false, cell_class: "wrap"),
    column("estimate", "Estimate", sortable: false),
    column("truth", "Truth", sortable: false),
  ]
  live rows = gaps(search)
  live table = data_table.table(@rows, gap => gap.pair, @columns)

  <Table table={@table} label="Estimated harshness" cards={false} class="gaps">
    view cell(gap, field) {
      if field != "estimate" {
        {@table.cell_text(gap, field)}
      } else if gap.estimate is some(estimate) {
        <b>{estimate}</b>
      } else {
        <i class="muted">"Can’t say"</i>
      }
    }
  </Table>
}
