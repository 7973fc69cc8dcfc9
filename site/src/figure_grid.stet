// The table in which analysts type a count's figures, or paste them from a spreadsheet.
import icons { Icon }
import extra/data_table { Query }
import extra/data_table/grid
import ../../src/figures { Figure, FigureChange }

const columns = [
  data_table.column("name", "Neighborhood"),
  data_table.column("people", "People", width: 130),
]

fn row_id(figure: Figure) -> Text { "{figure.neighborhood_id}" }

// Any that have been added since come last.
fn in_order_of(earlier: [Figure], figures: [Figure]) -> List<Figure> {
  ids = earlier.map(it => it.neighborhood_id)
  figures.sorted_by(it => ids.find(it.neighborhood_id) else ids.size)
}

// The figure as it will be once these changes have been saved.
fn after_saving(figure: Figure, changes: [FigureChange]) -> Figure {
  latest = changes.last_where(it => it.neighborhood_id == figure.neighborhood_id) else return figure
  Figure { ..figure, people: latest.now }
}

pub view FigureGrid(count_id: Text, figures: List<Figure>) {
  // An edit shows at once, so that the next one is made over it and not over the saved figure.
  live unsaved = Server.figures.enter.pending
    .filter(call => call.args.count_id == count_id)
    .flat_map(call => call.args.changes)
  live latest = figures.map(figure => after_saving(figure, @unsaved))

  // A row that moved would take the next row's figure. So the order comes from a second table,
  // which is never drawn, and has the figures as they were when a heading was last pressed.
  var query = Query {}
  var when_sorted = figures
  live sorter = data_table.table(@when_sorted, row_id, columns, @query, is_paged: false)
  live rows = in_order_of(@sorter.matching_rows(), @latest)
  live table = data_table.table(
    @rows,
    row_id,
    columns,
    @query,
    is_paged: false,
    server_total: @rows.size,  // so that it leaves their order alone
    server_sorts: columns.size,
    on.query: (@query, @when_sorted) = (value, @latest),
  )
  live cursor = grid.cursor(
    @table,
    can_edit: (figure, field) => field == "people" and not figure.is_locked,
    on.edit: save(value),
  )

  fn save(edits: List<grid.Edit<Figure>>) {
    changes = edits.map(edited => FigureChange {
      neighborhood_id: edited.before.neighborhood_id,
      was: edited.before.people,
      now: edited.after.people,
    })

    Server.figures.enter(count_id, changes)
  }

  // What's typed here mustn't be left behind on the device.
  <div class="card stack sheet" data-never-store="">
    <p class="muted">
      "Choose a cell and type, or paste a column of plain numbers in this order. Each change is saved at once."
    </p>
    <grid.Grid
      table={@table}
      cursor={@cursor}
      label="Figures"
      empty="An admin has to draw the map first."
      style.max-height="34rem"
    >
      view cell(figure, field) {
        if field == "people" and figure.is_locked {
          <span class="locked" role="img" aria-label="Locked"><Icon name={icons.lock}/></span>
        }
        "{@table.cell_text(figure, field)}"
      }
    </grid.Grid>
    <small class="muted">"A figure is locked once a published total includes it."</small>
  </div>
}
