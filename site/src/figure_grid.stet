// The table in which analysts type a count's figures, or paste them from a spreadsheet. Its order
// is kept in steady_table.stet, and its edits are saved and reported in figure_edits.stet.
import browser
import icons { Icon }
import extra/data_table/grid
import ../../src/figures { Figure, FigureChange }
import ./figure_edits { figure_edits }
import ./steady_table { steady_table }

pub view FigureGrid(count_id: Text, figures: List<Figure>) {
  live shown = with_unsaved(count_id, figures)
  live steady = steady_table(@shown.figures)
  live cursor = grid.cursor(
    @steady.table,
    can_edit: (figure, field) => field == "people" and not figure.is_locked,
    on.edit: @edits.save_from_grid(value),
  )

  live edits = figure_edits(count_id, @cursor)
  live chosen = if @cursor.cell is some(cell) { @steady.rows.get(cell.line) } else { none }

  fn listen_first(box: HTMLElement) {
    box.on_paste(event => @edits.paste_by_name(event, @steady.rows), capture: true)
    box.on_pointerdown(event => focus_in_place(event), capture: true)
  }

  // What's typed here mustn't be left behind on the device.
  <div class="card stack sheet" class.hides-grid-news={@edits.line != ""} data-never-store="">
    <p class="muted">
      "Choose a cell and type, or paste rows of a name and a figure. A column of plain numbers goes in the order shown. Each change is saved at once."
    </p>
    <grid.Grid
      table={@steady.table}
      cursor={@cursor}
      label="Figures"
      empty="An admin has to draw the map first."
      on.mount={listen_first(element)}
      style.max-height="34rem"
    >
      view cell(figure, field) {
        if field == "people" and figure.is_locked {
          <span class="locked" role="img" aria-label="Locked"><Icon name={icons.lock}/></span>
        }
        if field == "people" and figure.is_wrong { <span class="badge danger wrong">"Wrong"</span> }
        "{@steady.table.cell_text(figure, field)}"
      }
    </grid.Grid>
    <small class="muted notice" role="status">
      if @edits.line != "" { {@edits.line} }
    </small>
    <small class="muted">
      "A figure is locked once a published total includes it. If a locked one is wrong, choose it and mark it, and totals that include it will get a caution."
    </small>
    if @chosen is some(figure) and figure.is_locked {
      <MarkButton count_id={count_id} figure={figure}/>
    }
  </div>
}

// An edit shows at once, so that the next one is made over it and not over the saved figure.
helper with_unsaved(count_id: Text, saved: List<Figure>) {
  live unsaved = Server.figures.enter.pending
    .filter(call => call.args.count_id == count_id)
    .flat_map(call => call.args.changes)

  pub live figures = saved.map(figure => after_saving(figure, @unsaved))
}

fn after_saving(figure: Figure, changes: [FigureChange]) -> Figure {
  latest = changes.last_where(it => it.neighborhood_id == figure.neighborhood_id) else return figure
  Figure { ..figure, people: latest.now }
}

// A grid that takes the focus scrolls into view. That would bring another row under a pointer
// that's still down, and the click would end there.
fn focus_in_place(event: browser.PointerEvent) {
  target = event.target?.as<Element>() else return
  if target.matches("td, td :not(input)") {
    target.closest("[role=grid]")?.focus(prevent_scroll: true)
  }
}

// It's outside the grid, so that pressing Enter down a column can't change a mark.
view MarkButton(count_id: Text, figure: Figure) {
  <button
    on.click={await Server.figures.set_wrong(count_id, figure.neighborhood_id, not figure.is_wrong)}
  >
    if figure.is_wrong { "Take the mark off {figure.name}" } else { "Mark {figure.name} as wrong" }
  </button>
}
