// The whole ranking in print, since only a mouse can bring up a lane's tooltips.
import fields { Fields }
import extra/data_table { Table, column }
import ../rules/outcome { Outcome }
import ../rules/people { candidate_count, name_of }
import ../rules/search { Search }
import ./words { listed, ordinal, points }

data Row { place: Text, name: Text, readers: Text, merit: Int, score: Text }
Row is Fields

pub view AllScores(search: Search, outcome: Outcome) {
  live rows = outcome.standings.map(standing => Row {
    place: ordinal(outcome.place_of(standing.file)),
    name: name_of(standing.file),
    readers: listed(search.assignment.readers(standing.file).map(reader => reader.label)),
    merit: search.merits[standing.file],
    score: points(standing.score),
  })

  live columns = [
    column("place", "Place", sortable: false),
    column("name", "Name", sortable: false),
    column("readers", "Read by", sortable: false),
    column("merit", "Merit", sortable: false),
    column("score", "Score", sortable: false, numeric: true),
  ]
  live table = data_table.table(@rows, row => row.name, @columns)

  <details>
    <summary>"All {candidate_count} scores"</summary>
    <Table table={@table} label="Every candidate’s merit and score" cards={false} class="scores"/>
  </details>
}
