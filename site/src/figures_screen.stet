// One count's confidential figures, which analysts type in or paste from a spreadsheet.
import editing { Draft }
import icons { Icon }
import extra/data_table
import extra/data_table/grid
import widgets/dialog
import ../../src/breakdowns
import ../../src/city { City }
import ../../src/counts { CountDetails }
import ../../src/figures { Figure, FigureChange }
import ../../src/gap { Gap }
import ./breakdown_table { BreakdownTable }
import ./count_fields { CountFields }
import ./figure_map { Confidential, FigureMap }
import ./findings { GapCheck }
import ./layout { Layout }
import ./link_card { LinkCard }

view FiguresScreen(id: Text) at "/counts/{id}" in Layout {
  live sheet = await Server.figures.sheet(id)
  live city = await Server.city.overview()
  live links = await Server.breakdowns.of_count(id)
  live entered = @sheet.figures.filter_map(figure => figure.people)
  var is_editing = false

  <title>{@sheet.details.title}</title>
  <header>
    <hgroup><h1>{@sheet.details.title}</h1><p>{@sheet.details.description}</p></hgroup>
    <button on.click={@is_editing = true}><Icon name={icons.pencil}/>"Edit details"</button>
  </header>
  if @links.sheets.is_empty() {
    <LinkCard title={@sheet.details.title} placing={@links.placing} wholes={@links.wholes}/>
  }
  if not @links.gaps.is_empty() { <PublicGaps gaps={@links.gaps} city={@city}/> }
  <div class="workspace">
    <div class="card stack">
      <Confidential/>
      <dl class="stats">
        <div><dt>"Entered"</dt><dd>"{@entered.size} of {@sheet.figures.size}"</dd></div>
        <div><dt>"People in all"</dt><dd>{@entered.sum().with_commas()}</dd></div>
        <div>
          <dt>"Below {@city.minimum}"</dt>
          <dd>"{@entered.count(people => people < @city.minimum)}"</dd>
        </div>
      </dl>
      <FigureMap city={@city} figures={@sheet.figures}/>
    </div>
    <FigureGrid count_id={id} figures={@sheet.figures}/>
  </div>
  for it in @links.sheets {
    <BreakdownTable whole_id={id} whole={@sheet.details.title} sheet={it}/>
  }
  if @is_editing {
    <DetailsDialog id={id} details={@sheet.details} on.close={@is_editing = false}/>
  }
}

view PublicGaps(gaps: List<Gap>, city: City) {
  <div class="card stack public-gaps" role="status">
    <h2>"{gaps.size.with_noun("pair", "pairs")} of releases would be blocked today"</h2>
    <p class="muted">"They stay public, and anyone can subtract them."</p>
    <div class="cards">
      for i, gap in gaps key i { <GapCheck gap={gap} city={city}/> }
    </div>
  </div>
}

// The figure as it will be once these changes have been saved.
fn after_saving(figure: Figure, changes: [FigureChange]) -> Figure {
  latest = changes.last_where(it => it.neighborhood_id == figure.neighborhood_id) else return figure
  Figure { ..figure, people: latest.now }
}

view FigureGrid(count_id: Text, figures: List<Figure>) {
  // An edit shows at once, so that the next one is made over it and not over the saved figure.
  live unsaved = Server.figures.enter.pending
    .filter(call => call.args.count_id == count_id)
    .flat_map(call => call.args.changes)
  live rows = figures.map(figure => after_saving(figure, @unsaved))
  live columns = [
    data_table.column("name", "Neighborhood"),
    data_table.column("people", "People", width: 130),
  ]
  live table =
    data_table.table(@rows, figure => "{figure.neighborhood_id}", @columns, is_paged: false)
  live cursor = grid.cursor(
    @table,
    can_edit: (figure, field) => field == "people" and not figure.is_locked,
    on.edit: save(value),
  )

  fn save(edits: List<grid.Edit<Figure>>) {
    changes = edits.map(edited => FigureChange {
      neighborhood_id: edited.before.neighborhood_id,
      was: edited.before.people,
      now: edited.after.people,
    })

    Server.figures.enter(count_id, changes)
  }

  // What's typed here mustn't be left behind on the device.
  <div class="card stack sheet" data-never-store="">
    <p class="muted">
      "Choose a cell and type, or paste a column of plain numbers in this order. Each change is saved at once."
    </p>
    <grid.Grid
      table={@table}
      cursor={@cursor}
      label="Figures"
      empty="An admin has to draw the map first."
      style.max-height="34rem"
    >
      view cell(figure, field) {
        if field == "people" and figure.is_locked {
          <span class="locked" role="img" aria-label="Locked"><Icon name={icons.lock}/></span>
        }
        "{@table.cell_text(figure, field)}"
      }
    </grid.Grid>
    <small class="muted">"A figure is locked once a published total includes it."</small>
  </div>
}

view DetailsDialog(id: Text, details: CountDetails, on.close) {
  var draft = Draft.of(details)

  <dialog.Dialog aria-label="Edit details" on.close={on.close()}>
    <form
      edits={edit @draft}
      key={id}
      on.submit={
        await Server.counts.update(id, form)
        await on.close()
      }
    >
      <h2>"Edit details"</h2>
      <CountFields count={edit @draft}/>
      <footer>
        <button class="primary">"Save"</button>
        <button type="button" on.click={on.close()}>"Cancel"</button>
      </footer>
    </form>
  </dialog.Dialog>
}
