// The analysts' list of everyone's requests.
import fields
import text_search
import extra/data_table { Query, ServerPage }
import server/backend { Staff }
import ../share/area { Area, names }
import ../share/map { Neighborhood }
import ../share/status { Stage, Status }
import ./access
import ./account
import ./assessment { Ledger, Verdict }
import ./city
import ./counts
import ./request { Request }
import ./state { State }

// `verdict` is none for a request that's closed.
pub data Queued {
  key id: Text,
  title: Text,
  area: Area,
  requester: Text,
  asked_at: Moment,
  status: Status,
  verdict: Verdict?,
}

pub Queued is fields.Fields

// Whoever has waited longest comes first, but closed requests have the newest first.
export query list(staff: Staff, db: State, stage: Stage, query: Query) -> ServerPage<Queued> {
  (places, words) = (city.neighborhoods(db), query.search_words())
  var found = access.requests(staff, db, stage).filter(row => matches(db, places, row.1, words))
  if stage is :closed { found.reverse() }
  page = query.page_of(found)
  ServerPage {
    rows: page.rows.map(((id, request)) => queued(staff, db, id, request)),
    total: page.total,
    query,
  }
}

fn matches(db: State, places: [Neighborhood], request: Request, words: [Text]) -> Bool {
  if words.is_empty() { return true }
  title = counts.find(db, request.count_id).title
  text =
    "{title} {account.name_of(db, request.requester_id)} {names(request.area, places).join(" ")}"
  words.all(word => text_search.contains(text, word))
}

fn queued(staff: Staff, db: State, id: Str, request: Request) -> Queued {
  Queued {
    id,
    title: counts.find(db, request.count_id).title,
    area: request.area,
    requester: account.name_of(db, request.requester_id),
    asked_at: request.asked_at,
    status: request.status,
    verdict: if request.status.is_open() {
      Ledger(staff, db, request.count_id).assess(request.area).verdict
    } else {
      none
    },
  }
}
