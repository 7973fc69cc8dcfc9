// What follows from marking a figure as wrong, on each screen that judges a total.
import tasks
import test_tabs { css }
import server/scenarios { TestClient, anonymous, kill, start, wait }
import ../share/map { Tile }
import ./answers
import ./batch
import ./city
import ./figures
import ./main { play }
import ./requests
import ./helpers/accounts { invited, joined }
import ./helpers/asking { ask_for, previews, publish, published }
import ./helpers/desks { open_busy_desk }
import ./helpers/entering { add_count, add_part, change, enter }
import ./helpers/maps { alder, birch, cedar, dale, draw_city, rename_to }

// Alder's 410 has been released. Returns the admin and the count's id.
fn open_mistyped_desk() -> (TestClient, Text) {
  admin = draw_city()
  grants = add_count(admin, "Grants", [410, 3, 25, 12])
  publish(admin, grants, [alder], 410)
  (admin, grants)
}

fn mark(analyst: TestClient, count_id: Str, is_wrong: Bool = true) {
  analyst.send(Server.figures.set_wrong(count_id, alder, is_wrong))
}

const caution = "The figure for Alder is marked as wrong, and this total includes it."

test "a mark stops a review that's open, and the total can then be released over its caution"
    with scenarios, test_tabs {
  play(() => {
    ((admin, grants), (cy, _)) = (open_mistyped_desk(), invited("cy", :analyst))
    tab = admin.open_tab("/desk/{ask_for(joined("ann"), grants, [alder, cedar])}")
    expect tab.is_visible("435 people") and tab.is_visible("Safe to release")
    tab.click("Release the total")
    mark(cy, grants)
    wait(each(0s, 15s))  // so that the review behind it has caught up, or hasn't
    tab.click("Publish it")
    expect published() == [410]

    wait(15s)
    expect tab.texts(css(".decision .check.caution")) == [caution]
    tab.click("Release the total")
    expect tab.has_text(css("dialog"), "It includes a figure that's marked as wrong.")
    tab.click("Publish it")
    expect published() == [435, 410]
  })
}

test "the desk names the marked figure, and has no box for it until the mark is off"
    with scenarios, test_tabs {
  play(() => {
    ((admin, grants), ann) = (open_mistyped_desk(), joined("ann"))
    for ids in [[alder, cedar], [cedar], [alder, birch]] { _ = ask_for(ann, grants, ids) }
    _ = ask_for(ann, add_part(admin, grants, "Under 65", [20]), [alder])
    (answers_before, requests_before) =
      (anonymous().send(Server.answers.list()), ann.send(Server.requests.mine()))
    mark(admin, grants)
    kill()
    start([])
    tab = admin.open_tab("/desk")
    expect tab.texts(css("tbody td:has(.badge)")) == [
      "Allowed, with a caution Marked as wrong: Alder",
      "Safe to release",
      "Blocked: too close to a release",
      "Safe to release",
    ]

    expect tab.texts(css(".tick")) == ["25", "20"]
    expect anonymous().send(Server.answers.list()) == answers_before
      and ann.send(Server.requests.mine()) == requests_before
    mark(admin, grants, is_wrong: false)
    tab.reload()
    expect tab.texts(css(".tick")) == ["435", "25", "20"]
  })
}

test "a review and its question give each of several cautions, in the same order"
    with scenarios, test_tabs {
  play(() => {
    ((admin, grants, _), fir) = (open_busy_desk(), 6)
    publish(admin, grants, [alder], 41)
    publish(admin, grants, [cedar], 25)
    admin.send(Server.city.add(Tile { column: 0, row: 1 }, "Fir"))
    enter(admin, grants, [change(fir, none, 2)])
    mark(admin, grants)
    tab = admin.open_tab("/desk/{ask_for(joined("ann"), grants, [alder, birch, cedar, fir])}")
    expect tab.texts(css(".big-number")) == ["71 people"]
    expect tab.texts(css(".decision .check.caution")) == [
      "Together with 2 releases, it reveals 5 people in Birch and Fir. This total 71 Release 1 − 41 Release 2 − 25 Leaves 5",
      "Fir was added after this count's first release, so it may have been carved out of a released neighborhood.",
      caution,
    ]

    tab.click("Release the total")
    expect tab.has_text(
      css("dialog"),
      "With earlier releases, it reveals a small group. Part of its area may have been carved out of a released one. It includes a figure that's marked as wrong. Anyone",
    )
  })
}

test "a marked figure goes by its neighborhood's new name" with scenarios, test_tabs {
  play(() => {
    (admin, grants, _) = open_busy_desk()
    publish(admin, grants, [alder], 41)
    mark(admin, grants)
    rename_to(admin, alder, "Aspen")
    tab = admin.open_tab("/desk/{ask_for(joined("ann"), grants, [alder, cedar])}")
    expect tab.texts(css(".decision .check.caution"))
      == ["The figure for Aspen is marked as wrong, and this total includes it."]
    expect admin.open_tab("/desk").texts(css(".wrong-figures")) == ["Marked as wrong: Aspen"]
  })
}

test "a ticked total is left if its figure is marked before it's confirmed" with scenarios {
  play(() => {
    (admin, grants) = open_mistyped_desk()
    ids = [[alder, cedar], [dale]].map(area => ask_for(admin, grants, area))
    ticked = previews(admin)
    mark(admin, grants)
    outcomes = admin.send(Server.batch.release(ticked))
    expect published() == [12, 410]
    expect outcomes[ids[0]] == :left(
      "It now has a caution, so it can only be released from its review. Marked as wrong: Alder."
    )
  })
}

test "a suggested or tried area has the caution too, even one that's public"
    with scenarios, test_tabs {
  play(() => {
    (admin, grants) = open_mistyped_desk()
    publish(admin, grants, [alder, birch, dale], 425)
    mark(admin, grants)
    tab = admin.open_tab("/desk/{ask_for(admin, grants, [birch])}")
    expect tab.texts(css(".suggestion")) == [
      "Add Cedar Safe to release 28 people",
      "Add Alder and Cedar Allowed, with a caution 438 people Marked as wrong: Alder",
      "Add Alder and Dale Public as release 2 425 people Marked as wrong: Alder",
    ]

    tab.click(css(".suggestion", showing: each("438", "425")))
    expect tab.texts(css(".offer .check.caution")) == [caution]
  })
}

test "two analysts who mark figures at once both leave their mark" with scenarios, test_tabs {
  play(() => {
    ((admin, grants), (cy, _)) = (open_mistyped_desk(), invited("cy", :analyst))
    publish(admin, grants, [cedar], 25)
    (analysts, ids) = ([admin, cy], [alder, cedar])
    simulate(only: [], () => {
      _ = tasks.map_index(2, i => analysts[i].send(Server.figures.set_wrong(grants, ids[i], true)))
      tab = admin.open_tab("/desk/{ask_for(admin, grants, [alder, cedar, dale])}")
      expect tab.texts(css(".decision .check.caution"))
        == ["The figures for Alder and Cedar are marked as wrong, and this total includes them."]
    })
  })
}
