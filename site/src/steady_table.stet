// A table of figures whose rows keep their places until a heading is pressed. A row that moved
// during typing would take the next row's figure.
import extra/data_table { Query }
import ../../src/figures { Figure }

const columns = [
  data_table.column("name", "Neighborhood"),
  data_table.column("people", "People", width: 170),
]

fn row_id(figure: Figure) -> Text { "{figure.neighborhood_id}" }

// Any that have been added since come last.
fn in_order_of(earlier: [Figure], figures: [Figure]) -> List<Figure> {
  ids = earlier.map(it => it.neighborhood_id)
  figures.sorted_by(it => ids.find(it.neighborhood_id) else ids.size)
}

pub helper steady_table(figures: List<Figure>) {
  var query = Query {}

  // The order comes from this table, which is never drawn, and has the figures as they were when a
  // heading was last pressed.
  var when_sorted = figures
  live sorter = data_table.table(@when_sorted, row_id, columns, @query, is_paged: false)

  pub live rows = in_order_of(@sorter.matching_rows(), figures)
  pub live table = data_table.table(
    @rows,
    row_id,
    columns,
    @query,
    is_paged: false,
    server_total: @rows.size,  // so that it leaves their order alone
    server_sorts: columns.size,
    on.query: (@query, @when_sorted) = (value, figures),
  )
}
