import calls { Seen }
import test_tabs { BrowserTab, css }
import server/scenarios { TestClient, becomes_true, checkpoint, wait }
import ../share/map { Tile }
import ./city
import ./decisions
import ./main { play }
import ./requests
import ./review
import ./helpers/accounts { invited, joined }
import ./helpers/areas { area_of }
import ./helpers/asking { ask_for, offer_area, publish, published, standing_of }
import ./helpers/desks { open_busy_desk, open_desk, open_linked_desk }
import ./helpers/entering { add_count, change, describe, enter }
import ./helpers/maps { alder, birch, cedar, dale, elm }

test "the desk flags each request, and follows a colleague's release" with scenarios, test_tabs {
  play(() => {
    ((admin, grants), ann, bo) = (open_desk(), joined("ann"), joined("bo"))
    tab = admin.open_tab("/desk")
    expect tab.is_visible("Nobody is waiting.")
    _ = ask_for(ann, grants, [birch])
    _ = ask_for(bo, grants, [alder, birch])
    _ = ask_for(ann, add_count(admin, "Tenants", [50]), [alder, elm])
    offer_area(admin, bo, ask_for(bo, grants, [dale]), [dale, elm])
    expect becomes_true(15s, () => {
      tab.texts(css("tbody .badge")) == ["Blocked: too few", "Safe to release", "Figures missing"]
    })

    expect tab.texts(css(".tally")) == ["3 waiting"]

    publish(admin, grants, [alder], 41)
    publish(admin, grants, [cedar], 25)
    expect becomes_true(
      15s,
      () => tab.texts(css("tbody .badge"))[1] == "Blocked: too close to a release",
    )

    tab.click("Offer sent")
    expect tab.texts(css(".with-map")) == ["Dale"]
    tab.click("Closed")
    expect tab.texts(css(".with-map")) == ["Cedar", "Alder"]
    tab.click("To decide")
    tab.type("Search", "ann birch")
    expect becomes_true(5s, () => tab.texts(css(".with-map")) == ["Birch"])

    expect ann.open_tab("/desk").is_visible("You don't have permission to do that.")
  })
}

test "the second page of the queue starts where the first one ends" with scenarios {
  play(() => {
    (admin, grants) = open_desk()
    ids = [alder, birch, cedar].map(id => ask_for(admin, grants, [id]))
    second = admin.send(Server.queue.list(:to_decide, Query { page: 2, page_size: 2 }))
    expect second.total == 3 and second.rows.map(row => row.id) == ids[2..]
  })
}

// ## Releasing several at once

const tick_all = "Tick all that are safe"
const askers = ["ann", "bo", "di", "ed", "flo"]

// The first, third and fifth are safe. Returns the admin.
fn ask_five() -> TestClient {
  (admin, grants, loans) = open_busy_desk()
  describe(admin, grants, "Everyone who was paid.")
  asked = [(grants, cedar), (grants, birch), (loans, alder), (loans, dale), (grants, alder)]
  for at, (count_id, id) in asked { _ = ask_for(joined(askers[at]), count_id, [id]) }
  admin
}

fn box(row: Int) -> Text { css("tbody tr:nth-child({row}) input") }
fn ticks(tab: BrowserTab) -> Int { tab.count(css("tbody input:checked")) }
fn totals(tab: BrowserTab) -> List<Text> { tab.texts(css(".tick")) }
fn areas(tab: BrowserTab) -> List<Text> { tab.texts(css(".with-map")) }
fn report(tab: BrowserTab) -> List<Text> { tab.texts(css("#batch-report :is(h2, a, p)")) }

test "ticking all releases the safe requests, once, even if the reply is lost"
    with scenarios, test_tabs {
  play(() => {
    (tab, since) = (ask_five().open_tab("/desk"), checkpoint())
    expect [1, 2, 3, 4, 5].map(row => tab.count(box(row))) == [1, 0, 1, 0, 1]
    expect totals(tab) == ["25", "12", "41"] and tab.is_disabled("Release 0 requests")
    tab.click(tick_all)
    tab.click("Release 3 requests")
    expect tab.has_text(css("dialog"), "it can't be taken back")
    expect tab.texts(css("dialog li")) == [
      "Grants Everyone who was paid. Cedar 25 people",
      "Loans Alder 12 people",
      "Grants Everyone who was paid. Alder 41 people",
    ]

    tab.set_network(each(:ok, :lost_reply(1)))
    tab.click("Publish")
    wait(1m)
    expect report(tab) == ["3 of 3 requests were answered."] and areas(tab) == ["Birch", "Dale"]
    expect published().reversed() == [25, 12, 41]
    expect askers.map(name => since.outgoing_calls("MAIL {name}@example.com").size)
      == [1, 0, 1, 0, 1]
    expect not tab.is_visible(tick_all)
    tab.click("Dismiss")
    expect report(tab) == []
  })
}

test "the confirmation says what each total will block, and what was compared"
    with scenarios, test_tabs {
  play(() => {
    (admin, grants, _) = open_busy_desk()
    for at, ids in [[alder], [alder, birch], [cedar]] {
      _ = ask_for(joined(askers[at]), grants, ids)
    }

    tab = admin.open_tab("/desk")
    for row in [1, 3] { tab.click(box(row)) }
    tab.click("Release 2 requests")
    expect tab.texts(css("dialog li")) == [
      "Grants Alder Releasing it will block 1 other open request. 41 people",
      "Grants Cedar 25 people",
    ]

    compared = "Each total was compared only within its count and linked counts."
    expect tab.count(css("dialog p"), showing: compared) == 1
    tab.click("Publish")
    expect published().reversed() == [41, 25]
  })
}

test "canceling releases nothing, and the order of the ticks doesn't matter"
    with scenarios, test_tabs {
  play(() => {
    tab = ask_five().open_tab("/desk")
    for row in [5, 3, 1, 3] { tab.click(box(row)) }
    tab.click("Release 2 requests")
    tab.click("Cancel")
    expect published() == [] and report(tab) == []
    tab.click("Release 2 requests")
    tab.click("Publish")
    expect published().reversed() == [25, 41] and totals(tab) == ["12"] and ticks(tab) == 0
  })
}

test "what changes under an open confirmation is left, and listed with its reason"
    with scenarios, test_tabs {
  play(() => {
    ((admin, grants, _), ann, (cy, _)) = (open_busy_desk(), joined("ann"), invited("cy", :analyst))
    ids = [alder, cedar, dale].map(id => ask_for(ann, grants, [id]))
    tab = admin.open_tab("/desk")
    tab.click(tick_all)
    tab.click("Release 3 requests")
    ann.send(Server.requests.withdraw(Seen.of(standing_of(ann, ids[1]))))
    enter(cy, grants, [change(dale, 60, 61)])
    wait(each(0s, 15s))  // so that the desk behind it has caught up, or hasn't
    expect tab.texts(css("dialog .number")) == ["41 people", "25 people", "60 people"]
    tab.click("Publish")
    expect published() == [41] and ticks(tab) == 0
    told: List<Text> = ["1 of 3 requests was answered."]
      + ["Grants: Cedar", "That request has been withdrawn."]
      + ["Grants: Dale", "Its total has been corrected from 60 to 61."]
    expect report(tab) == told

    tab.click("Grants: Dale")
    expect tab.address() == "/desk/{ids[2]}"
    tab.back()
    expect report(tab) == told and totals(tab) == ["61"]
    tab.click(box(1))
    tab.click("Release 1 request")
    tab.click("Publish")
    expect published() == [61, 41] and report(tab) == ["1 of 1 request was answered."]
  })
}

// Ticks this many requests, and has all but `answered` of them withdrawn under the confirmation.
fn heading_of_report(answered: Int, ticked: Int) -> Text {
  ((admin, grants, _), ann) = (open_busy_desk(), joined("ann"))
  ids = [alder, cedar, dale][..ticked].map(id => ask_for(ann, grants, [id]))
  tab = admin.open_tab("/desk")
  tab.click(tick_all)
  tab.click(css(".tick-bar button"))
  for id in ids[answered..] {
    ann.send(Server.requests.withdraw(Seen.of(standing_of(ann, id))))
  }

  tab.click("Publish")
  report(tab)[0]
}

test "the report's verb agrees with its numbers" with scenarios, test_tabs {
  (answered, ticked, heading) = each(
    (0, 1, "0 of 1 request was answered."),
    (1, 1, "1 of 1 request was answered."),
    (0, 2, "0 of 2 requests were answered."),
    (1, 2, "1 of 2 requests was answered."),
    (2, 2, "2 of 2 requests were answered."),
    (2, 3, "2 of 3 requests were answered."),
  )
  play(() => { expect heading_of_report(answered, ticked) == heading })
}

test "the desk counts the ticked requests that a release answers, and not the others"
    with scenarios, test_tabs {
  play(() => {
    (admin, grants, _) = open_busy_desk()
    for name in ["ann", "bo", "di"] { _ = ask_for(joined(name), grants, [dale]) }
    tab = admin.open_tab("/desk")
    for row in [2, 3] { tab.click(box(row)) }
    tab.click("Release 2 requests")
    tab.click("Publish")
    expect published() == [60] and report(tab) == ["2 of 2 requests were answered."]
    expect tab.is_visible("Nobody is waiting.")
  })
}

test "a request with a caution or an offer has no box, and can be released from its review"
    with scenarios, test_tabs {
  play(() => {
    ((admin, grants, _), ann, fir) = (open_busy_desk(), joined("ann"), 6)
    publish(admin, grants, [alder], 41)
    admin.send(Server.city.add(Tile { column: 0, row: 1 }, "Fir"))
    enter(admin, grants, [change(fir, none, 50)])
    _ = ask_for(ann, grants, [fir])
    offer_area(admin, ann, ask_for(ann, grants, [cedar]), [cedar, dale])
    tab = admin.open_tab("/desk?stage=offered")
    expect tab.is_visible("Safe to release") and tab.count(css("[type=checkbox]")) == 0
    tab.click("To decide")
    expect tab.is_visible("Allowed, with a caution") and tab.count(css("[type=checkbox]")) == 0
    tab.click("Grants")
    tab.click("Release the total")
    tab.click("Publish it")
    expect published() == [50, 41]
  })
}

// Each of thirty counts has 20 people in Alder, and a request for that. Returns the admin.
fn ask_thirty() -> TestClient {
  ((admin, _, _), requesters) = (open_busy_desk(), askers[..3].map(name => joined(name)))
  for i in 0..30 {
    _ = ask_for(requesters[i / 10], add_count(admin, "Count {i}", [20]), [alder])
  }

  admin
}

test "ticking all ticks one page, and another page, tab or search clears it"
    with scenarios, test_tabs {
  play(() => {
    tab = ask_thirty().open_tab("/desk")
    for (there, back) in [("Next page", "Previous page"), ("Closed", "To decide")] {
      tab.click(tick_all)
      expect tab.is_visible("Release 25 requests")
      tab.click(there)
      expect ticks(tab) == 0
      tab.click(back)
      expect ticks(tab) == 0 and not tab.is_checked(tick_all) and totals(tab).size == 25
    }

    tab.click(tick_all)
    tab.type("Search", "count")  // They all match.
    expect becomes_true(5s, () => ticks(tab) == 0) and totals(tab).size == 25
  })
}

test "the last page can be released, and so can one that takes two calls"
    with scenarios, test_tabs {
  (address, number) = each(("/desk?page=2", 5), ("/desk?page_size=50", 30))
  play(() => {
    tab = ask_thirty().open_tab(address)
    tab.click(tick_all)
    tab.click("Release {number} requests")
    tab.click("Publish")
    expect report(tab) == ["{number} of {number} requests were answered."]
    expect published().size == number and totals(tab).size == 30 - number and ticks(tab) == 0
  })
}

test "a batch goes on if the analyst leaves the desk, and its report waits for them"
    with scenarios, test_tabs {
  play(() => {
    tab = ask_thirty().open_tab("/counts")
    tab.click(css("nav a[href='/desk']"))
    tab.type("Rows per page", "50")
    tab.click(tick_all)
    tab.click("Release 30 requests")
    tab.set_network(:late_request(1s), only: "/_calls/batch/release")
    tab.click("Publish")
    tab.back()
    expect tab.address() == "/counts" and published() == []
    wait(1m)
    tab.forward()
    expect report(tab) == ["30 of 30 requests were answered."] and published().size == 30
  })
}

test "after an outage, the same confirmation can be sent again" with scenarios, test_tabs {
  play(() => {
    tab = ask_five().open_tab("/desk")
    tab.click(tick_all)
    tab.click("Release 3 requests")
    tab.set_network(:offline)
    tab.click("Publish")
    wait(1m)
    tab.set_network(:ok)
    wait(1m)
    expect published() == [] and report(tab) == []
    tab.click("Publish")
    expect report(tab) == ["3 of 3 requests were answered."]
  })
}

test "a request that stops being safe loses its tick for good" with scenarios, test_tabs {
  play(() => {
    (admin, grants, _) = open_busy_desk()
    for id in [alder, cedar] { _ = ask_for(admin, grants, [id]) }
    tab = admin.open_tab("/desk")
    tab.click(tick_all)
    enter(admin, grants, [change(cedar, 25, 2)])
    expect becomes_true(15s, () => tab.is_visible("Release 1 request"))
    enter(admin, grants, [change(cedar, 2, 26)])
    expect becomes_true(15s, () => totals(tab) == ["41", "26"]) and ticks(tab) == 1
  })
}

test "requests can be released by keyboard, and by touch on a phone" with scenarios, test_tabs {
  play(() => {
    tab = ask_five().open_tab("/desk")
    tab.focus(box(1))
    for key in ["space", "shift+tab", "shift+tab", "shift+tab", "enter", "escape"] {
      tab.press(key)
    }

    expect tab.is_focused("Release 1 request") and published() == []
    for key in ["enter", "tab", "enter"] { tab.press(key) }
    expect published() == [25] and tab.is_focused(css("#batch-report"))

    tab.resize(320, 640)
    for target in [box(2), "Release 1 request", "Publish"] {
      expect not tab.overflows_horizontally(css("html"))
      tab.tap(target)
    }

    expect published() == [12, 25] and tab.address() == "/desk"
  })
}

// Each request is for the whole or its part, and has a bit for each neighborhood.
type Mask = Int where 1 <= it <= 31
type Asked = List<(Bool, Mask)> where 4 <= it.size <= 12

fn block_warning(number: Int) -> Text {
  if number == 0 { return "" }
  "Releasing it will block {number.with_noun("other open request", "other open requests")}."
}

fn number_allowed(analyst: TestClient, ids: [Text]) -> Int {
  ids.count(
    id => analyst.send(Server.review.one(id)).found.verdict is :clear | :risky | :published(_)
  )
}

test "the confirmation warns of just what a review does, which is what gets blocked" (asked: Asked)
    with scenarios, test_tabs {
  set_time_limit(2m)
  play(() => {
    (admin, grants, young) = open_linked_desk([41, 3, 25, 0, 12], [35, 3, 12, 0, 2])
    (ann, bo) = (joined("ann"), joined("bo"))

    // Ann's first two clash, and Bo waits for the second as well.
    var ids = [[alder], [alder, birch]].map(area => ask_for(ann, grants, area))
    ids.push(ask_for(bo, grants, [alder, birch]))
    for at, (is_part, mask) in asked {
      area = area_of(mask).keys()
      id = ask_for([ann, bo][at % 2], if is_part { young } else { grants }, area) catch e {
        expect e.message.contains("already")
        continue
      }

      ids.push(id)
    }

    // Those that are on another page of the desk can be blocked too.
    tab = admin.open_tab("/desk?page_size=10")
    tab.click(tick_all)
    tab.click(css(".tick-bar button"))
    reviews = ids.map(id => admin.send(Server.review.one(id)))
    safe = reviews[..min(ids.size, 10)].filter(it => it.found.verdict is :clear)
    expect tab.count(css("dialog li")) == safe.size
    for at, it in safe {
      expect tab.texts(css("dialog li:nth-child({at + 1}) .will-block")).join("")
        == block_warning(it.would_block)
    }

    (last, were_allowed) = (safe[safe.size - 1], number_allowed(admin, ids))
    _ = admin.send(Server.decisions.release(Seen.of(last.proposal)))
    expect were_allowed - number_allowed(admin, ids) == last.would_block
  })
}
