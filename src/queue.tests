import test_tabs { css }
import server/scenarios { becomes_true }
import ./account { joined }
import ./city { alder, birch, cedar, dale, elm }
import ./decisions { offer_area, publish }
import ./figures { add_count }
import ./main { play }
import ./requests { ask_for, open_desk }

test "the desk flags each request, and follows a colleague's release" with scenarios, test_tabs {
  play(() => {
    ((admin, grants), ann, bo) = (open_desk(), joined("ann"), joined("bo"))
    tab = admin.open_tab("/desk")
    expect tab.is_visible("Nobody is waiting.")
    _ = ask_for(ann, grants, [birch])
    _ = ask_for(bo, grants, [alder, birch])
    _ = ask_for(ann, add_count(admin, "Tenants", [50]), [alder, elm])
    offer_area(admin, bo, ask_for(bo, grants, [dale]), [dale, elm])
    expect becomes_true(15s, () => {
      tab.texts(css("tbody .badge")) == ["Blocked: too few", "Safe to release", "Figures missing"]
    })

    expect tab.texts(css(".tally")) == ["3 waiting"]

    publish(admin, grants, [alder], 41)
    publish(admin, grants, [cedar], 25)
    expect becomes_true(
      15s,
      () => tab.texts(css("tbody .badge"))[1] == "Blocked: too close to a release",
    )

    tab.click("Offer sent")
    expect tab.texts(css(".with-map")) == ["Dale"]
    tab.click("Closed")
    expect tab.texts(css(".with-map")) == ["Cedar", "Alder"]
    tab.click("To decide")
    tab.type("Search", "ann birch")
    expect becomes_true(5s, () => tab.texts(css(".with-map")) == ["Birch"])

    expect ann.open_tab("/desk").is_visible("You don't have permission to do that.")
  })
}

test "the second page of the queue starts where the first one ends" with scenarios {
  play(() => {
    (admin, grants) = open_desk()
    ids = [alder, birch, cedar].map(id => ask_for(admin, grants, [id]))
    second = admin.send(Server.queue.list(:to_decide, Query { page: 2, page_size: 2 }))
    expect second.total == 3 and second.rows.map(row => row.id) == ids[2..]
  })
}
