import test_tabs { css, open_tab }
import server/scenarios { TestClient, becomes_true, kill, start, wait }
import ./city
import ./counts { CountDetails }
import ./decisions
import ./main { play }
import ./helpers/accounts { join_by_form, joined }
import ./helpers/asking { accept_offer, ask_for, offer_area, publish, releasing, standing_of }
import ./helpers/desks { open_desk }
import ./helpers/entering { add_count }
import ./helpers/maps { alder, birch, cedar }

test "a request needs an open count, and neighborhoods that are on the map" with scenarios {
  play(() => {
    ((admin, grants), ann) = (open_desk(), joined("ann"))
    expect ask_for(ann, grants, []) fails e and e.message == "Choose at least one neighborhood."
    expect ask_for(ann, grants, [alder, 99]) fails e and e.message.contains("has been removed")
    expect ask_for(ann, "nothing", [alder]) fails e and e.message == "There's no such count."

    closed = admin.send(Server.counts.add(CountDetails { title: "Old", is_open: false }))
    expect ask_for(ann, closed, [alder]) fails e and e.message.contains("isn't taking requests")
  })
}

test "nobody has the same request open twice, or more than ten open" with scenarios {
  play(() => {
    ((_, grants), ann) = (open_desk(), joined("ann"))
    first = ask_for(ann, grants, [alder, birch])
    expect ask_for(ann, grants, [birch, alder]) fails e and e.message.contains("already asked")

    for id in 1..=5 { _ = ask_for(ann, grants, [id]) }
    for id in 2..=5 { _ = ask_for(ann, grants, [id, id % 5 + 1]) }
    expect ask_for(ann, grants, [alder, cedar]) fails e and e.message.contains("10 open requests")
    ann.send(Server.requests.withdraw(Seen.of(standing_of(ann, first))))
    _ = ask_for(ann, grants, [alder, cedar])
  })
}

fn ask_and_withdraw(requester: TestClient, count_id: Str) {
  id = ask_for(requester, count_id, [alder])
  requester.send(Server.requests.withdraw(Seen.of(standing_of(requester, id))))
}

test "nobody fills the server by asking and withdrawing, and they can ask again the next day"
    with scenarios {
  play(() => {
    ((_, grants), ann) = (open_desk(), joined("ann"))
    for _ in 0..30 { ask_and_withdraw(ann, grants) }
    wait(23h)
    expect ask_for(ann, grants, [alder]) fails e and e.message.contains("Try again tomorrow")
    _ = ask_for(joined("bo"), grants, [alder])
    wait(1h)
    _ = ask_for(ann, grants, [alder])
  })
}

test "someone whose requests get replies can make one for each tile of a full map in a day"
    with scenarios {
  play(() => {
    ((admin, grants), ann) = (open_desk(), joined("ann"))
    for round in 0..120 {
      id = ask_for(ann, grants, [birch])
      if round % 2 == 0 {
        admin.send(Server.decisions.refuse(Seen.of(standing_of(ann, id)), :privacy))
      } else {
        offer_area(admin, ann, id, [birch, cedar])
        ann.send(Server.requests.withdraw(Seen.of(standing_of(ann, id))))
      }
    }

    expect ann.send(Server.requests.mine()).size == 120
  })
}

test "accepting an offer doesn't leave two requests open for the same total" with scenarios {
  play(() => {
    ((admin, grants), ann) = (open_desk(), joined("ann"))
    (narrow, wide) = (ask_for(ann, grants, [birch]), ask_for(ann, grants, [birch, cedar]))
    offer_area(admin, ann, narrow, [birch, cedar])
    expect accept_offer(ann, narrow) fails e and e.message.contains("already asked")

    ann.send(Server.requests.withdraw(Seen.of(standing_of(ann, wide))))
    accept_offer(ann, narrow)
  })
}

test "only its requester can open or withdraw a request, and only once" with scenarios {
  play(() => {
    ((admin, grants), ann, bo) = (open_desk(), joined("ann"), joined("bo"))
    id = ask_for(ann, grants, [alder])
    withdrawing = Server.requests.withdraw(Seen.of(standing_of(ann, id)))
    expect standing_of(bo, id) fails e and e.kind is :not_found
    expect bo.send(withdrawing) fails e and e.kind is :not_found
    expect admin.send(withdrawing) fails e and e.kind is :not_found
    ann.send(withdrawing)
    expect ann.send(withdrawing) fails e and e.message == "That request has been withdrawn."
  })
}

test "a request is made once, even if it's sent again after a restart" with scenarios {
  play(() => {
    ((_, grants), ann) = (open_desk(), joined("ann"))
    same_call = ann.with_header("idempotency-key", "k1")
    id = ask_for(same_call, grants, [alder])
    kill()
    start([])
    expect ask_for(same_call, grants, [alder]) == id
    expect ann.send(Server.requests.mine()).size == 1
  })
}

test "a neighborhood that's been asked about stays on the map" with scenarios {
  play(() => {
    (admin, grants) = open_desk()
    _ = ask_for(joined("ann"), grants, [alder])
    first = copy admin.send(Server.city.overview()).neighborhoods[0]
    expect admin.send(Server.city.remove(Seen.of(first))) fails e
      and e.message == "Alder is part of a request or a release, so it has to stay on the map."
  })
}

test "a neighborhood that's been offered stays on the map, even once the offer is replaced"
    with scenarios {
  play(() => {
    ((admin, grants), ann) = (open_desk(), joined("ann"))
    id = ask_for(ann, grants, [birch])
    offer_area(admin, ann, id, [alder, birch])
    offer_area(admin, ann, id, [birch, cedar])
    places = admin.send(Server.city.overview()).neighborhoods
    for offered in [alder, cedar] {
      expect admin.send(Server.city.remove(Seen.of(places[offered - 1]))) fails e
        and e.message.contains("has to stay")
    }
  })
}

// ## Through the page

test "a visitor joins, asks for a total, and sees the answer arrive" with scenarios, test_tabs {
  play(() => {
    ((admin, grants), tab) = (open_desk(), open_tab("/"))
    tab.click("Ask for a total")
    join_by_form(tab, "ann")
    tab.type("Count", "Grants")
    tab.click("Send the request")
    expect tab.is_visible("Choose at least one neighborhood.")

    for name in ["Alder", "Elm", "Birch", "Elm"] { tab.click(css(".tile", text: name)) }
    tab.type("Neighborhoods", "ced")
    tab.click(css("[role=option]", text: "Cedar"))
    expect tab.texts(css(".tile.chosen")) == ["Alder", "Birch", "Cedar"]
      and tab.is_visible("3 of 5 chosen")
    tab.click("Send the request")
    expect tab.is_visible("With the analysts") and tab.is_visible("Alder, Birch and Cedar")

    publish(admin, grants, [alder, birch, cedar], 69)
    expect becomes_true(15s, () => tab.is_visible("69 people"))
    expect tab.texts(css(".history p"))
      == ["Asked for Alder, Birch and Cedar", "Answered by release 1"]
  })
}

test "the form gives a total that's already public, for that count alone"
    with scenarios, test_tabs {
  play(() => {
    (admin, grants) = open_desk()
    _ = add_count(admin, "Tenants", [50])
    publish(admin, grants, [alder], 41)
    tab = joined("ann").open_tab("/ask")
    tab.click(css(".tile", text: "Alder"))
    tab.type("Count", "Grants")
    expect tab.has_text(css(".alert"), "already public: 41 people")
      and tab.is_disabled("Send the request")
    tab.type("Count", "Tenants")
    expect tab.is_enabled("Send the request")
  })
}

test "a neighborhood that's removed while someone is choosing drops out of their area"
    with scenarios, test_tabs {
  play(() => {
    ((admin, _), ann) = (open_desk(), joined("ann"))
    tab = ann.open_tab("/ask")
    tab.type("Count", "Grants")
    tab.click("Whole city")
    admin.send(Server.city.remove(Seen.of(admin.send(Server.city.overview()).neighborhoods[4])))
    expect becomes_true(15s, () => tab.count(css(".tile")) == 4)
    expect tab.is_visible("4 of 4 chosen")
    tab.click("Send the request")
    expect tab.is_visible("Alder, Birch, Cedar and Dale")
  })
}

test "a request is made once, whatever the network does" with scenarios, test_tabs {
  play(() => {
    (_, ann) = (open_desk(), joined("ann"))
    tab = ann.open_tab("/ask")
    tab.type("Count", "Grants")
    tab.click("Whole city")
    tab.set_network(each(:lost_request(1), :lost_reply(1), :repeat(5s)))
    tab.click("Send the request")
    wait(45s)
    expect ann.send(Server.requests.mine()).size == 1 and tab.is_visible("With the analysts")
  })
}

test "a requester accepts one wider area, and declines another" with scenarios, test_tabs {
  play(() => {
    ((admin, grants), ann) = (open_desk(), joined("ann"))
    (first, second) = (ask_for(ann, grants, [birch]), ask_for(ann, grants, [cedar]))
    offer_area(admin, ann, first, [alder, birch])
    offer_area(admin, ann, second, [alder, birch, cedar])
    tab = ann.open_tab("/requests/{first}")
    expect tab.texts(css(".tally")) == ["2 waiting"] and tab.texts(css(".tile.added")) == ["Alder"]
    tab.click("Accept the wider area")
    expect tab.texts(css(".tile.chosen")) == ["Alder", "Birch"]
    _ = admin.send(releasing(ann, first, 44))

    tab.visit("/requests/{second}")
    tab.click("Decline")
    tab.click("Decline it")
    expect tab.texts(css(".history p"))
      == ["Asked for Cedar", "Offered to add Alder and Birch", "Declined the wider area"]

    tab.click("My requests")
    expect tab.texts(css(".cards .badge")) == ["Withdrawn", "Answered"]
    expect tab.texts(css(".cards b")) == ["44 people"]
  })
}
