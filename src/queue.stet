// The analysts' list of everyone's requests.
import fields
import text_search
import extra/data_table { Query, ServerPage }
import server/backend { Staff }
import ../share/area { Area }
import ../share/area_names { Naming }
import ../share/map { Neighborhood }
import ../share/status { Stage, Status }
import ./access
import ./account
import ./assessment { Finding, Ledger, Verdict }
import ./batch { Preview }
import ./blocking
import ./cautions { Cautions }
import ./city
import ./counts
import ./saved_request { Request }
import ./snapshots { Wording }
import ./state { Count, State }

// `verdict` and `cautions` are its Finding's, and a request that's closed has neither. It has a
// `preview` if it's waiting and safe, and so may be ticked. `would_block` is as in its Review.
pub data Queued {
  key id: Text,
  title: Text,
  area: Area,
  naming: Naming,
  requester: Text,
  asked_at: Moment,
  status: Status,
  verdict: Verdict?,
  cautions: Cautions,
  preview: Preview?,
  would_block: Int = 0,
}

pub Queued is fields.Fields

// Whoever has waited longest comes first, but closed requests have the newest first.
export query list(staff: Staff, db: State, stage: Stage, query: Query) -> ServerPage<Queued> {
  (places, words) = (city.neighborhoods(db), query.search_words())
  var found = access.requests(staff, db, stage).filter(row => matches(db, places, row.1, words))
  if stage is :closed { found.reverse() }
  page = query.page_of(found)
  judged = judge(staff, db, page.rows.filter(row => row.1.status.is_open()))
  ServerPage {
    rows: page.rows.map(((id, request)) => queued(db, places, id, request, judged.get(id))),
    total: page.total,
    query,
  }
}

fn matches(db: State, places: [Neighborhood], request: Request, words: [Text]) -> Bool {
  if words.is_empty() { return true }
  title = counts.find(db, request.count_id).title
  naming = snapshots.naming_for(db, places, request)
  area = "{naming.names().join(" ")} {naming.other_name()}"
  text = "{title} {account.name_of(db, request.requester_id)} {area}"
  words.all(word => text_search.contains(text, word))
}

data Judged { finding: Finding, would_block: Int }

// By the request's id. Each count's requests are judged together, and the page has one effort to
// share, so that it opens however hard they are.
fn judge(staff: Staff, db: State, requests: [(Text, Request)]) -> Map<Text, Judged> {
  var judged = Map<Text, Judged>(), effort = assessment.effort_allowed()
  for count_id in Set.of(requests.map(row => row.1.count_id)) {
    rows = requests.filter(row => row.1.count_id == count_id)
    areas = rows.map(row => row.1.area)
    findings = Ledger(staff, db, count_id).judge_each(areas, edit effort)
    blocked = blocking.numbers_blocked(staff, db, count_id, areas)
    for at, (id, _) in rows {
      judged[id] = Judged { finding: findings[at], would_block: blocked[at] }
    }
  }

  judged
}

fn queued(db: State, places: [Neighborhood], id: Str, request: Request, judged: Judged?) -> Queued {
  finding = judged?.finding
  Count { title, description, .. } = counts.find(db, request.count_id)
  (area, naming) = (request.area, snapshots.naming_for(db, places, request))
  is_ready = request.status is :waiting and finding?.verdict == :clear
  Queued {
    id,
    title,
    area,
    naming,
    requester: account.name_of(db, request.requester_id),
    asked_at: request.asked_at,
    status: request.status,
    verdict: finding?.verdict,
    cautions: finding?.cautions else Cautions {},
    preview: if is_ready and finding?.people is some(people) {
      Preview { id, area, title, wording: Wording { description, naming }, people }
    } else {
      none
    },
    would_block: judged?.would_block else 0,
  }
}
