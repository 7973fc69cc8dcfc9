// A request's steps, from asking to its answer.
import calls { ExportCall, Seen }
import extra/data_table { Query }
import server/scenarios { TestClient, anonymous }
import ../../share/status { Standing }
import ../answers
import ../batch { Preview }
import ../counts
import ../decisions { Proposal }
import ../queue
import ../requests
import ../snapshots { Wording }

pub fn ask_for(requester: TestClient, count_id: Str, ids: [Int]) -> Text {
  requester.send(Server.requests.ask(count_id, Set.of(ids), ""))
}

pub fn standing_of(requester: TestClient, id: Str) -> Standing {
  requester.send(Server.requests.one(id)).standing
}

pub fn offer_area(analyst: TestClient, requester: TestClient, id: Str, ids: [Int]) {
  analyst.send(Server.decisions.offer(Seen.of(standing_of(requester, id)), Set.of(ids)))
}

pub fn accept_offer(requester: TestClient, id: Str) {
  requester.send(Server.requests.accept(Seen.of(standing_of(requester, id))))
}

// The call that releases this request, from a screen that shows its total as `people`.
pub fn releasing(requester: TestClient, id: Str, people: Int) -> ExportCall<Int> {
  asked = requester.send(Server.requests.one(id))
  count = requester.send(Server.counts.list()).first_where(it => it.details.title == asked.title)
  Server.decisions.release(Seen.of(Proposal {
    standing: asked.standing,
    title: asked.title,
    wording: Wording {
      description: count?.details.description else panic("it's listed"),
      naming: asked.naming,
    },
    people,
  }))
}

// Has an analyst ask for a total and release it.
pub fn publish(analyst: TestClient, count_id: Str, ids: [Int], people: Int) {
  _ = analyst.send(releasing(analyst, ask_for(analyst, count_id, ids), people))
}

pub fn published() -> List<Int> {
  anonymous().send(Server.answers.list()).map(answer => answer.people)
}

// Those of each request on the desk that could be ticked.
pub fn previews(analyst: TestClient) -> List<Preview> {
  page = analyst.send(Server.queue.list(:to_decide, Query { page_size: 100 }))
  page.rows.filter_map(row => row.preview)
}

// What a requester could make up for their own request.
pub fn guessed_preview(requester: TestClient, id: Str, people: Int) -> Preview {
  asked = requester.send(Server.requests.one(id))
  wording = Wording { description: "", naming: asked.naming }
  Preview { id, area: asked.standing.area, title: asked.title, wording, people }
}
