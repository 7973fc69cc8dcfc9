// A breakdown's figures side by side, on its whole's page.
import browser
import icons { Icon }
import extra/data_table
import ../../src/breakdowns { BreakdownSheet }

pub view BreakdownTable(whole_id: Text, whole: Text, sheet: BreakdownSheet) {
  live switching = Server.breakdowns.set_covers_everyone.pending.last_where(
    call => call.args.whole_id == whole_id and call.args.name == sheet.name
  )
  live columns = [
    data_table.column("name", "Neighborhood"),
    data_table.column("whole", whole, sortable: false),
  ]
    + sheet.parts.map(part => {
      data_table.column(part.id, part.title, sortable: false, numeric: true, has_data: false)
    })
    + if sheet.covers_everyone { [] } else { [data_table.column("rest", "The rest")] }
  live table =
    data_table.table(sheet.rows, row => "{row.neighborhood_id}", @columns, is_paged: false)

  var is_too_wide = false
  var has_more_ahead = false

  // A phone shows no scroll bar, so a table that's cut between two columns would look complete.
  fn measure(box: HTMLElement) {
    hidden = F64(box.scroll_width - box.client_width)
    (@is_too_wide, @has_more_ahead) = (hidden > 1.0, hidden - box.scroll_left > 1.0)
  }

  fn watch(box: HTMLElement) {
    observer = ResizeObserver(_ => measure(box))
    observer.observe(box)
    if box.query_selector("table") is some(inner) { observer.observe(inner) }
    box.on_scroll(_ => measure(box))
  }

  <section class="breakdown" aria-label={sheet.name}>
    <header>
      <hgroup>
        <h2>{sheet.name}</h2>
        <p class="row">
          "Its parts, which share nobody:"
          for part in sheet.parts { <a href="/counts/{part.id}">{part.title}</a> }
        </p>
      </hgroup>
      <label>
        <input
          type="checkbox"
          role="switch"
          aria-label="{sheet.name} covers everyone"
          checked={@switching?.args.covers_everyone else sheet.covers_everyone}
          on.change={Server.breakdowns.set_covers_everyone(whole_id, sheet.name, checked)}
        />
        "Covers everyone"
      </label>
    </header>
    if @is_too_wide {
      <p class="row muted more-columns">
        <Icon name={icons.move_horizontal}/>"Scroll sideways to see all {@columns.size} columns."
      </p>
    }
    <data_table.Table
      table={@table}
      label="Figures {sheet.name}"
      cards={false}
      class="pin-first"
      class.more-ahead={@has_more_ahead}
      on.mount={watch(element)}
      style.max-height="34rem"
    >
      view cell(row, field) {
        match field {
          "name" => "{row.name}"
          "whole" => "{figure(row.whole)}"
          "rest" => "{figure(row.rest)}"
          else => if sheet.parts.find_where(part => part.id == field) is some(at) {
            {figure(row.parts[at])}
          }
        }
      }
    </data_table.Table>
  </section>
}

fn figure(people: Int?) -> Text { people?.with_commas() else "–" }
