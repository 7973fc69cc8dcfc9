// One count's confidential figures, which analysts type in or paste from a spreadsheet.
import editing { Draft }
import icons { Icon }
import widgets/dialog
import ../../src/breakdowns
import ../../src/city { City }
import ../../src/counts { CountDetails }
import ../../src/figures
import ../../src/gap { Gap }
import ./breakdown_table { BreakdownTable }
import ./count_fields { CountFields }
import ./figure_grid { FigureGrid }
import ./figure_map { Confidential, FigureMap }
import ./findings { GapCheck }
import ./layout { Layout }
import ./link_card { LinkCard }

view FiguresScreen(id: Text) at "/counts/{id}" in Layout {
  live sheet = await Server.figures.sheet(id)
  live city = await Server.city.overview()
  live links = await Server.breakdowns.of_count(id)
  live entered = @sheet.figures.filter_map(figure => figure.people)
  var is_editing = false

  <title>{@sheet.details.title}</title>
  <header>
    <hgroup><h1>{@sheet.details.title}</h1><p>{@sheet.details.description}</p></hgroup>
    <button on.click={@is_editing = true}><Icon name={icons.pencil}/>"Edit details"</button>
  </header>
  if @links.sheets.is_empty() {
    <LinkCard title={@sheet.details.title} placing={@links.placing} wholes={@links.wholes}/>
  }
  if not @links.gaps.is_empty() { <PublicGaps gaps={@links.gaps} city={@city}/> }
  <div class="workspace">
    <div class="card stack">
      <Confidential/>
      <dl class="stats">
        <div><dt>"Entered"</dt><dd>"{@entered.size} of {@sheet.figures.size}"</dd></div>
        <div><dt>"People in all"</dt><dd>{@entered.sum().with_commas()}</dd></div>
        <div>
          <dt>"Below {@city.minimum}"</dt>
          <dd>"{@entered.count(people => people < @city.minimum)}"</dd>
        </div>
      </dl>
      <FigureMap city={@city} figures={@sheet.figures}/>
    </div>
    <FigureGrid count_id={id} figures={@sheet.figures}/>
  </div>
  for it in @links.sheets {
    <BreakdownTable whole_id={id} whole={@sheet.details.title} sheet={it}/>
  }
  if @is_editing {
    <DetailsDialog id={id} details={@sheet.details} on.close={@is_editing = false}/>
  }
}

view PublicGaps(gaps: List<Gap>, city: City) {
  <div class="card stack public-gaps" role="status">
    <h2>"{gaps.size.with_noun("pair", "pairs")} of releases would be blocked today"</h2>
    <p class="muted">"They stay public, and anyone can subtract them."</p>
    <div class="cards">
      for i, gap in gaps key i { <GapCheck gap={gap} city={city}/> }
    </div>
  </div>
}

view DetailsDialog(id: Text, details: CountDetails, on.close) {
  var draft = Draft.of(details)

  <dialog.Dialog aria-label="Edit details" on.close={on.close()}>
    <form
      edits={edit @draft}
      key={id}
      on.submit={
        await Server.counts.update(id, form)
        await on.close()
      }
    >
      <h2>"Edit details"</h2>
      <CountFields count={edit @draft}/>
      <footer>
        <button class="primary">"Save"</button>
        <button type="button" on.click={on.close()}>"Cancel"</button>
      </footer>
    </form>
  </dialog.Dialog>
}
