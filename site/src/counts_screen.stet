// The analysts' list of counts.
import editing { Draft }
import icons { Icon }
import router
import widgets/dialog
import ../../src/city
import ../../src/counts { CountDetails }
import ../../src/figures { CountProgress }
import ./count_fields { CountFields }
import ./layout { Layout }

view CountsScreen() at "/counts" in Layout {
  live counts = await Server.figures.progress()
  live city = await Server.city.overview()
  var is_adding = false

  <title>"Counts"</title>
  <header>
    <hgroup>
      <h1>"Counts"</h1>
      <p>"What the office counts, and the confidential figures behind each total."</p>
    </hgroup>
    <button class="primary" on.click={@is_adding = true}>
      <Icon name={icons.plus}/>"New count"
    </button>
  </header>
  if @counts.is_empty() {
    <p class="empty">
      "Add a count, such as grant recipients, and people can start asking for it."
    </p>
  }
  <div class="cards">
    for count in @counts {
      <CountCard count={count} neighborhoods={@city.neighborhoods.size}/>
    }
  </div>
  if @is_adding { <NewCountDialog on.close={@is_adding = false}/> }
}

view CountCard(count: CountProgress, neighborhoods: Int) {
  <a
    class="card stack"
    href="/counts/{count.id}"
    aria-label={count.details.title}
    aria-describedby={if count.link is not none { "link-{count.id}" }}
  >
    <h2>{count.details.title}</h2>
    <p class="muted">{count.details.description}</p>
    if count.link is some(link) {
      <p id="link-{count.id}">"A part of {link.whole}, in “{link.breakdown}”."</p>
    }
    <div class="row">
      <span
        class="status"
        class.success={count.entered == neighborhoods}
        class.warning={count.entered < neighborhoods}
      >
        "{count.entered} of {neighborhoods} figures"
      </span>
      if not count.details.is_open { <span class="badge end">"Closed to requests"</span> }
    </div>
  </a>
}

view NewCountDialog(on.close) {
  var draft = Draft<CountDetails>.blank()

  <dialog.Dialog aria-label="New count" on.close={on.close()}>
    <form
      edits={edit @draft}
      key={1}
      on.submit={
        id = await Server.counts.add(form)
        router.push("/counts/{id}")
      }
    >
      <h2>"New count"</h2>
      <CountFields count={edit @draft}/>
      <footer>
        <button class="primary">"Add"</button>
        <button type="button" on.click={on.close()}>"Cancel"</button>
      </footer>
    </form>
  </dialog.Dialog>
}
