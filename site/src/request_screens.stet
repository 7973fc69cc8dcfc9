// A requester's own requests.
import calls
import icons { Icon }
import widgets/dialog
import widgets/relative_time { RelativeTime }
import ../../share/map { Neighborhood }
import ../../share/status { Standing }
import ../../src/city
import ../../src/requests
import ./city_map { AreaMap, MiniMap }
import ./layout { Layout }
import ./status_views { History, StatusBadge }
import ./wording

view MyRequestsScreen() at "/requests" in Layout {
  live mine = await Server.requests.mine()
  live city = await Server.city.overview()

  <title>"My requests"</title>
  <header>
    <h1>"My requests"</h1>
    <a class="button primary" href="/ask"><Icon name={icons.plus}/>"Ask for a total"</a>
  </header>
  if @mine.is_empty() { <p class="empty">"You haven't asked for anything yet."</p> }
  <div class="cards">
    for request in @mine key request.standing.id {
      Standing { id, area, status } = request.standing
      <a class="card stack" href="/requests/{id}">
        <h2>{request.title}</h2>
        <p class="with-map">
          <MiniMap city={@city.neighborhoods} area={area} added={request.standing.offered_extra()}/>
          {wording.in_short(request.naming)}
        </p>
        <div class="row">
          <StatusBadge status={status}/>
          if request.people is some(people) { <b>{wording.people(people)}</b> }
          <small class="muted end"><RelativeTime at={request.asked_at} is_past={true}/></small>
        </div>
      </a>
    }
  </div>
}

view RequestScreen(id: Text) at "/requests/{id}" in Layout {
  live request = await Server.requests.one(id)
  live city = await Server.city.overview()
  live standing = @request.standing
  live places = @request.naming.on_map(@city.neighborhoods)

  <title>"Your request for {@request.title}"</title>
  <header>
    <hgroup>
      <h1>{@request.title}</h1><p>{wording.in_full(@request.naming)}</p>
    </hgroup>
    <StatusBadge status={@standing.status}/>
  </header>
  <div class="workspace panel-first">
    <div class="card">
      <AreaMap city={@places} area={@standing.area} added={@standing.offered_extra()}/>
    </div>
    <div class="stack">
      <Outcome standing={@standing} people={@request.people} city={@city.neighborhoods}/>
      <div class="card stack">
        if not @request.purpose.is_blank() { <blockquote>{@request.purpose}</blockquote> }
        <History updates={@request.updates} naming={@request.naming} city={@places}/>
      </div>
    </div>
  </div>
}

view Outcome(standing: Standing, people: Int?, city: List<Neighborhood>) {
  live decision = calls.deciding_on(standing)

  action withdraw(question: Text, accept: Text) {
    skip if running

    if await dialog.confirm(
      question,
      "This closes the request. You can ask again later.",
      accept: accept,
    ) {
      await Server.requests.withdraw(@decision.seen)
    }
  }

  <div class="card stack outcome">
    match standing.status {
      :waiting => {
        <h2>"An analyst will check this"</h2>
        <p>
          "They'll release the total, refuse it, or offer you a wider area. We'll email you when they have."
        </p>
        <div class="row">
          <button on.click={withdraw("Withdraw this request?", "Withdraw it")}>"Withdraw"</button>
        </div>
      }
      :offered(_) => {
        <h2>"Would a wider area do?"</h2>
        <p>
          "The office suggests adding " <b>{wording.all_of(standing.offered_extra(), city)}</b> "."
        </p>
        <p class="muted">"You'd get one total for all of it, after a last check by an analyst."</p>
        <div class="row">
          <button class="primary" on.click={await Server.requests.accept(@decision.seen)}>
            "Accept the wider area"
          </button>
          <button on.click={withdraw("Decline the wider area?", "Decline it")}>"Decline"</button>
        </div>
      }
      :answered(number) => {
        <h2>"Your answer"</h2>
        if people is some(total) { <p class="big-number">{wording.people(total)}</p> }
        <a href="/answers/{number}">"See release {number}, and cite it"</a>
      }
      :refused(reason) => {
        <h2>"The office has refused this"</h2>
        <p>{reason.explanation}</p>
      }
      :withdrawn => <h2>"You've withdrawn this request"</h2>
    }
  </div>
}
