// Where an analyst picks a wider area, from the suggestions or on the map, and offers it.
import calls
import widgets/toasts
import ../../share/area { Area }
import ../../share/status { Standing }
import ../../src/assessment { Assessment }
import ../../src/city { City }
import ../../src/decisions
import ./city_map { MiniMap }
import ./findings { Findings, VerdictBadge, WrongFigures }
import ./wording

// `trial` is what the checks find with the `added` neighborhoods, once the server has said.
pub view OfferCard(
  standing: Standing,
  suggestions: List<Assessment>,
  added: Area,
  trial: Assessment?,
  city: City,
  on.choose: Area,
) {
  live decision = calls.deciding_on(standing)

  action offer(wider: Area) {
    skip if running

    await Server.decisions.offer(@decision.seen, wider)
    toasts.show("The offer has been sent.", kind: :success)
    await on.choose(Set())
  }

  <div class="card stack offer">
    <h2>"Offer a wider area"</h2>
    if standing.status is :offered(_) {
      <p>
        "The office has offered to add {wording.all_of(standing.offered_extra(), city.neighborhoods)}, and is waiting for a reply."
      </p>
    }
    if added.is_empty() {
      for i, suggestion in suggestions key i {
        extra = suggestion.area.difference(standing.area)
        <button class="plain suggestion" on.click={on.choose(extra)}>
          <MiniMap city={city.neighborhoods} area={standing.area} added={extra}/>
          <span>
            <b>"Add {wording.summary(extra, city.neighborhoods)}"</b>
            <span class="row">
              <VerdictBadge verdict={suggestion.verdict}/>
              <small>{wording.people(suggestion.people else 0)}</small>
            </span>
            <WrongFigures marked={suggestion.cautions.marked_wrong} city={city}/>
          </span>
        </button>
      }
      <p class="muted">"Press neighborhoods on the map to try an area of your own."</p>
    } else if trial is some(found) {
      may_offer = found.verdict is :clear | :risky | :published(_)
      <p class="trial">
        "With {wording.all_of(added, city.neighborhoods)}"
        if found.people is some(total) { ": " <b>{wording.people(total)}</b> }
      </p>
      <Findings found={found} city={city}/>
      <div class="row">
        <button class.primary={may_offer} disabled={not may_offer} on.click={offer(found.area)}>
          "Offer this area"
        </button>
        <button class="ghost" on.click={on.choose(Set())}>"Start again"</button>
      </div>
      <small class="muted">"The requester sees the area, but not its total or these checks."</small>
    } else {
      <p class="muted">"Checking…"</p>
    }
  </div>
}
