// The table in which analysts type a count's figures, or paste them from a spreadsheet.
import browser
import icons { Icon }
import extra/data_table { Query }
import extra/data_table/clipboard_text
import extra/data_table/grid
import widgets/dialog
import widgets/toasts
import ../../src/figures { Figure, FigureChange }
import ./named_rows { Pasted }

const columns = [
  data_table.column("name", "Neighborhood"),
  data_table.column("people", "People", width: 170),
]

fn row_id(figure: Figure) -> Text { "{figure.neighborhood_id}" }

// Any that have been added since come last.
fn in_order_of(earlier: [Figure], figures: [Figure]) -> List<Figure> {
  ids = earlier.map(it => it.neighborhood_id)
  figures.sorted_by(it => ids.find(it.neighborhood_id) else ids.size)
}

// The figure as it will be once these changes have been saved.
fn after_saving(figure: Figure, changes: [FigureChange]) -> Figure {
  latest = changes.last_where(it => it.neighborhood_id == figure.neighborhood_id) else return figure
  Figure { ..figure, people: latest.now }
}

fn change_for(edited: grid.Edit<Figure>) -> FigureChange {
  FigureChange {
    neighborhood_id: edited.before.neighborhood_id,
    was: edited.before.people,
    now: edited.after.people,
  }
}

const most_problems_shown = 5

fn first_few(problems: [Text]) -> Text {
  if problems.size <= most_problems_shown { return problems.join(" ") }
  "{problems[..most_problems_shown].join(" ")} And {problems.size - most_problems_shown} more."
}

const nothing_changed = "Nothing was changed."

// How to report an edit once it's saved. The `ending` may say what it skipped.
data Report { noun: Text, ending: Text }

fn Report.text(self, changed: Int) -> Text {
  "Changed {changed.with_noun(@noun, "{@noun}s")}{@ending}"
}

pub view FigureGrid(count_id: Text, figures: List<Figure>) {
  // An edit shows at once, so that the next one is made over it and not over the saved figure.
  live unsaved = Server.figures.enter.pending
    .filter(call => call.args.count_id == count_id)
    .flat_map(call => call.args.changes)
  live latest = figures.map(figure => after_saving(figure, @unsaved))

  // A row that moved would take the next row's figure. So the order comes from a second table,
  // which is never drawn, and has the figures as they were when a heading was last pressed.
  var query = Query {}
  var when_sorted = figures
  live sorter = data_table.table(@when_sorted, row_id, columns, @query, is_paged: false)
  live rows = in_order_of(@sorter.matching_rows(), @latest)
  live table = data_table.table(
    @rows,
    row_id,
    columns,
    @query,
    is_paged: false,
    server_total: @rows.size,  // so that it leaves their order alone
    server_sorts: columns.size,
    on.query: (@query, @when_sorted) = (value, @latest),
  )
  live cursor = grid.cursor(
    @table,
    can_edit: (figure, field) => field == "people" and not figure.is_locked,
    on.edit: save_from_grid(value.map(change_for)),
  )

  live chosen = if @cursor.cell is some(cell) { @rows.get(cell.line) } else { none }

  // The grid's own line of news can't wait for a save, so this is shown in its place.
  var notice = ""

  // The grid hears of some edits alone, such as those that it can't read. They're then the latest.
  task give_way_to_grid {
    restart on @cursor.news, @cursor.editing is none

    if @cursor.news != "" or @cursor.editing is not none { @notice = "" }
    if @cursor.news != "" and not @cursor.news.starts_with("Copied") { save.stop() }
  }

  // Canceling is the only way to empty the grid's line.
  fn clear_news() {
    if @cursor.news != "" { @cursor.cancel() }
  }

  // Unless the edit was typed, the grid has just said "Changed 2 cells", and what it skipped.
  fn save_from_grid(changes: List<FigureChange>) {
    news = @cursor.news
    ending = news[(news.find('.') else news.size)..]
    save(changes, if news.starts_with("Changed") { Report { noun: "cell", ending } } else { none })
  }

  action save(changes: List<FigureChange>, report: Report?) {
    // An earlier edit is still sent, and its refusal is still shown, but it loses the line.
    restart if running

    clear_news()
    @notice = ""
    cleared = changes.count(it => it.was is not none and it.now is none)
    if cleared > 1 {
      question = "Clear {cleared} figures?"
      if not await dialog.confirm(
        question,
        "This can't be undone.",
        accept: "Clear them",
        is_destructive: true,
      ) {
        @notice = nothing_changed
        return
      }
    }

    var changed = 0
    if not changes.is_empty() {
      changed = await Server.figures.enter(count_id, changes) catch e {
        // After either of these, it may have been saved.
        if e.kind is not :uncertain | :failed { @notice = nothing_changed }
        fail e
      }
    }

    @notice = report?.text(changed) else ""
  }

  // The grid would lay these over its cells, whatever they name, so it mustn't hear of them.
  fn paste_by_name(event: ClipboardEvent) {
    pasted_rows = clipboard_text.read(event.clipboard_data?.get_data("text/plain") else "")
    if @cursor.editing is not none or not named_rows.has_names(pasted_rows) { return }
    event.prevent_default()
    event.stop_propagation()
    Pasted { changes, locked, problems } = Pasted(pasted_rows, @rows)
    if not problems.is_empty() {
      // The end of a long table is off the screen, so this can't be left to the notice.
      toasts.show("Nothing was saved. {first_few(problems.keys())}", kind: :error, duration: 20s)
      save.stop()
      clear_news()
      @notice = nothing_changed
      return
    }

    var ending = "."
    if locked > 0 {
      ending.add(" Skipped {locked.with_noun("that's", "that are")} locked.")
    }

    save(changes, Report { noun: "figure", ending })
  }

  // A grid that takes the focus scrolls into view. That would bring another row under a pointer
  // that's still down, and the click would end there.
  fn focus_in_place(event: browser.PointerEvent) {
    target = event.target?.as<Element>() else return
    if target.matches("td, td :not(input)") {
      target.closest("[role=grid]")?.focus(prevent_scroll: true)
    }
  }

  fn listen_first(box: HTMLElement) {
    box.on_paste(event => paste_by_name(event), capture: true)
    box.on_pointerdown(event => focus_in_place(event), capture: true)
  }

  // What's typed here mustn't be left behind on the device.
  <div class="card stack sheet" class.no-news={@notice != ""} data-never-store="">
    <p class="muted">
      "Choose a cell and type, or paste rows of a name and a figure. A column of plain numbers goes in the order shown. Each change is saved at once."
    </p>
    <grid.Grid
      table={@table}
      cursor={@cursor}
      label="Figures"
      empty="An admin has to draw the map first."
      on.mount={listen_first(element)}
      style.max-height="34rem"
    >
      view cell(figure, field) {
        if field == "people" and figure.is_locked {
          <span class="locked" role="img" aria-label="Locked"><Icon name={icons.lock}/></span>
        }
        if field == "people" and figure.is_wrong { <span class="badge danger wrong">"Wrong"</span> }
        "{@table.cell_text(figure, field)}"
      }
    </grid.Grid>
    <small class="muted notice" role="status">
      if @notice != "" { {@notice} }
    </small>
    <small class="muted">
      "A figure is locked once a published total includes it. If a locked one is wrong, choose it and mark it, and totals that include it will get a caution."
    </small>
    if @chosen is some(figure) and figure.is_locked {
      <MarkButton count_id={count_id} figure={figure}/>
    }
  </div>
}

// It's outside the grid, so that pressing Enter down a column can't change a mark.
view MarkButton(count_id: Text, figure: Figure) {
  <button
    on.click={await Server.figures.set_wrong(count_id, figure.neighborhood_id, not figure.is_wrong)}
  >
    if figure.is_wrong { "Take the mark off {figure.name}" } else { "Mark {figure.name} as wrong" }
  </button>
}
