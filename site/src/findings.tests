// No count that a scene could build in time is hard enough to leave a check unfinished, so a fake
// server says that one was.
import test_server { Server, TestRequest, TestResponse }
import test_tabs { css, open_tab }

const naming = `{"places": [{"id": 1, "name": "Alder"}], "is_whole_city": true}`
const found = `{"area": [1], "verdict": "risky", "people": 30, "cautions": {"is_unfinished": true}}`

const review = `
  {"proposal": {
    "standing": {"id": "r", "area": [1], "status": "waiting"}, "title": "Grants", "people": 30,
    "wording": {"description": "", "naming": NAMING}},
  "count_id": "c", "title": "Grants", "requester": "Ann", "purpose": "", "updates": [],
  "figures": [], "found": FOUND, "would_block": 0, "suggestions": []}
  `

const queue = `
  {"total": 1, "query": {}, "rows": [{
    "id": "r", "title": "Grants", "area": [1], "naming": NAMING, "requester": "Ann",
    "asked_at": "2027-03-01T09:00:00Z", "status": "waiting", "verdict": "risky",
    "cautions": {"is_unfinished": true}}]}
  `

type OverworkedServer {}

OverworkedServer is Server {
  fn handle(self, request: TestRequest) -> TestResponse? {
    body = match request.path.cut('?').0 {
      "/_calls/account/me" => "null"
      "/_calls/city/overview" => `{"neighborhoods": [], "minimum": 10}`
      "/_calls/review/one" => review
      "/_calls/review/try_area" => found
      "/_calls/queue/list" => queue
      else => return none
    }

    TestResponse {
      status: 200,
      body: body.replace("NAMING", naming).replace("FOUND", found),
      headers: [("content-type", "application/json")],
    }
  }
}

test "a check that couldn't be finished is a caution, which says so" with test_tabs {
  with Server = OverworkedServer {} {
    desk = open_tab("/desk")
    expect desk.is_visible("Allowed, with a caution") and desk.is_visible("Not fully checked")
    tab = open_tab("/desk/r")
    expect tab.has_text(css(".check.caution"), "couldn't be finished")
    tab.click("Release the total")
    expect tab.has_text(css("dialog"), "It couldn't be fully checked.")
  }
}
