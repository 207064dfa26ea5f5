import fields { Fields }
import extra/data_table { Query, Table, column }
import ../parts/words { signed_two_decimals, two_decimals }
import ../rules/own/places { Mark, Placing }
import ../rules/own/scores { Hundredths, OwnSheet, max_applicants }

data ReviewerRow { name: Text, files: Int, shared: Int, correction: Text }
ReviewerRow is Fields

fn reviewer_row(sheet: OwnSheet, reviewer: Int, correction: Hundredths?) -> ReviewerRow {
  ReviewerRow {
    name: sheet.reviewers[reviewer],
    files: sheet.applicants.count(file => file.is_read_by(reviewer)),
    shared: sheet.applicants.count(file => file.is_read_by(reviewer) and file.reader_count() > 1),
    correction: correction.map(amount => signed_two_decimals(amount)) else "None",
  }
}

// With no chain there are no corrections, and no column for them.
pub view Reviewers(sheet: OwnSheet, corrections: List<Hundredths?>?) {
  live rows = List.filled_by(sheet.reviewers.size, at => {
    reviewer_row(sheet, at, if corrections is some(all) { all[at] } else { none })
  })

  live columns = [
    column("name", "Reviewer", sortable: false, cell_class: "wrap"),
    column("files", "Files read", sortable: false, numeric: true),
    column("shared", "Shared", sortable: false, numeric: true),
    column("correction", "Correction", sortable: false, numeric: true),
  ].filter(it => corrections is not none or it.field != "correction")
  live table = data_table.table(@rows, row => row.name, @columns)

  <div>
    <h3>"The reviewers"</h3>
    <Table table={@table} label="Your reviewers" cards={false} class="scores reviewers">
      view cell(row, field) {
        <span class.name={field == "name"}>{@table.cell_text(row, field)}</span>
      }
    </Table>
  </div>
}

data RankingRow { place: Int, name: Text, mark: Mark?, score: Text, raw_place: Int, raw: Text }
RankingRow is Fields

pub view Ranking(placings: List<Placing>) {
  live rows = placings.map(placing => RankingRow {
    place: placing.place,
    name: placing.averages.name,
    mark: placing.mark,
    score: two_decimals(placing.averages.corrected),
    raw_place: placing.raw_place,
    raw: two_decimals(placing.averages.raw),
  })

  live columns = [
    column("place", "Place", sortable: false),
    column("name", "Name", sortable: false, cell_class: "wrap"),
    column("score", "Corrected score", sortable: false, numeric: true),
    column("raw_place", "Raw place", sortable: false, numeric: true),
    column("raw", "Raw average", sortable: false, numeric: true),
  ]
  live table =
    data_table.table(@rows, row => row.name, @columns, Query { page_size: max_applicants })

  <div>
    <h3>"The ranking"</h3>
    <Table table={@table} label="Your ranking" cards={false} class="scores ranking">
      view cell(row, field) {
        if field == "name" {
          <b class="name">{row.name}</b>
          if row.mark is some(mark) {
            " "<span class="mark" class.tied={mark is :tied}>{mark.label}</span>
          }
        } else {
          {@table.cell_text(row, field)}
        }
      }
    </Table>
  </div>
}
