// The analysts' queue.
import extra/data_table { Query }
import extra/data_table/selection
import widgets/relative_time { RelativeTime }
import widgets/tabs
import ../../share/status { Stage }
import ../../src/batch { Preview }
import ../../src/city
import ../../src/queue { Queued }
import ./batch_views { BatchReport, ConfirmBatch, counted }
import ./city_map { MiniMap }
import ./figure_map { Confidential }
import ./findings { VerdictBadge, WrongFigures }
import ./layout { Layout }
import ./status_views { StatusBadge }
import ./wording

table label_of(stage: Stage) -> Str {
  :to_decide => "To decide"
  :offered   => "Offer sent"
  :closed    => "Closed"
}

table when_empty(stage: Stage) -> Str {
  :to_decide => "Nobody is waiting."
  :offered   => "No offer is waiting for a reply."
  :closed    => "No request has been closed yet."
}

const columns = [
  data_table.column("title", "Count", sortable: false, cell_class: "wrap"),
  data_table.column("area", "Area", sortable: false, cell_class: "wrap"),
  data_table.column("requester", "Asked by", sortable: false),
  data_table.column("status", "Finding", sortable: false),
]

const tick_column = data_table.column("preview", "Total", sortable: false)

view DeskScreen(
  edit stage: Stage = :to_decide,
  edit search: Text = "",
  edit page: Int = 1,
  edit page_size: Int = 25,
) at "/desk" in Layout {
  live city = await Server.city.overview()
  live found =
    await Server.queue.list(@stage, Query { search: @search, page: @page, page_size: @page_size })
  live query = Query { search: @search, page: @page, page_size: @page_size }
  live table = data_table.table(
    @found.rows,
    row => row.id,
    if @stage is :to_decide { columns + [tick_column] } else { columns },
    @query,
    server_total: @found.total,
    is_loading: @found.query != @query,
    on.query: (@search, @page, @page_size) = (value.search, value.page, value.page_size),
  )

  live safe = @found.rows.filter_map(row => row.preview)
  var ticks = selection.empty<Preview>()
  live ticked = @found.rows.filter(row => row.preview is not none and @ticks.picked.has(row.id))
  var confirming: List<Queued>? = none

  task clear_ticks {
    restart on @stage, @query

    @ticks = selection.empty()
  }

  // So that a request that's safe again, or back on this page, isn't ticked by surprise.
  task drop_ticks {
    restart on @safe

    @ticks.keep_only(Set.of(@safe.map(it => it.id)))
  }

  fn tick(previews: [Preview], is_ticked: Bool) {
    @ticks.set(previews.map(it => (it.id, it)), is_ticked)
  }

  fn close_confirmation(is_done: Bool) {
    @confirming = none
    if is_done {
      @ticks = selection.empty()
      Window.focus("batch-report")
    }
  }

  <title>"Desk"</title>
  <header>
    <hgroup><h1>"Desk"</h1><Confidential/></hgroup>
    <div class="search"><data_table.Search table={@table}/></div>
  </header>
  <BatchReport/>
  <tabs.Tabs
    id="stages"
    aria-label="Stage"
    items={Stage.all}
    selected={@stage}
    on.select={(@stage, @page) = (value, 1)}
  >
    view label(item) { {label_of(item)} }
  </tabs.Tabs>
  <tabs.Panel id="stages" class="stack">
    if not @safe.is_empty() {
      <div class="row tick-bar">
        <label>
          <input
            type="checkbox"
            checked={@ticked.size == @safe.size}
            indeterminate={0 < @ticked.size < @safe.size}
            on.change={tick(@safe, checked)}
          />
          "Tick all that are safe"
        </label>
        <button class="primary end" disabled={@ticked.is_empty()} on.click={@confirming = @ticked}>
          "Release {counted(@ticked.size)}"
        </button>
      </div>
    }
    <data_table.Table table={@table} label="Requests" empty={when_empty(@stage)}>
      view cell(row, field) {
        match field {
          "title" => <a class="row-link" href="/desk/{row.id}">{row.title}</a>
          "area" => <span class="with-map">
            <MiniMap city={@city.neighborhoods} area={row.area}/>
            {wording.in_short(row.naming)}
          </span>
          "requester" => <span>
            {row.requester} <small class="muted">
              <RelativeTime at={row.asked_at} is_past={true}/>
            </small>
          </span>
          "preview" => if row.preview is some(preview) {
            <label class="tick">
              <input
                type="checkbox"
                aria-label="{row.title}, {wording.in_short(row.naming)}, for {row.requester}: {wording.people(preview.people)}"
                checked={@ticks.picked.has(row.id)}
                on.change={tick([preview], checked)}
              />
              <b>{preview.people.with_commas()}</b>
            </label>
          }
          else => if row.verdict is some(verdict) {
            <VerdictBadge verdict={verdict}/>
            if row.cautions.is_unfinished { <small class="muted">"Not fully checked"</small> }
            <WrongFigures marked={row.cautions.marked_wrong} city={@city}/>
          } else {
            <StatusBadge status={row.status}/>
          }
        }
      }
    </data_table.Table>
    <data_table.Footer table={@table}/>
  </tabs.Panel>
  if @confirming is some(rows) {
    <ConfirmBatch ticked={rows} on.close={close_confirmation(value)}/>
  }
}
