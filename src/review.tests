import calls { Edit, Seen }
import test_tabs { BrowserTab, css }
import server/scenarios { TestClient, anonymous, becomes_true }
import ../share/map { Tile }
import ./answers
import ./assessment { Verdict }
import ./city
import ./counts { CountDetails }
import ./main { play }
import ./small_group { Share }
import ./helpers/accounts { invited, joined }
import ./helpers/asking { ask_for, offer_area, publish, standing_of }
import ./helpers/desks { open_busy_desk, open_desk, open_linked_desk }
import ./helpers/entering { add_count, add_part, change, enter, link_part, set_covering }
import ./helpers/maps { alder, birch, cedar, dale, draw_city, elm, rename_to }

// Has Ann ask for an area, and opens her request on the analyst's screen.
fn review_of(analyst: TestClient, count_id: Str, ids: [Int]) -> BrowserTab {
  analyst.open_tab("/desk/{ask_for(joined("ann"), count_id, ids)}")
}

test "an analyst sees a safe total and what it would block, and releases it"
    with scenarios, test_tabs {
  play(() => {
    (admin, grants) = open_desk()
    publish(admin, grants, [cedar], 25)
    for ids in [Set.of([alder, birch, cedar]), Set.of([elm]), Set.of([birch])] {
      _ = ask_for(admin, grants, ids.keys())
    }

    tab = review_of(admin, grants, [alder, cedar])
    expect tab.texts(css(".tile b")) == ["41", "3", "25", "0", "17"]
    expect tab.is_visible("66 people")
      and tab.is_visible("Releasing it will block 1 other open request.")
    expect tab.texts(css(".check")) == [
      "It meets the minimum of 10.",
      "It differs by at least 10 from the one release around it or inside it.",
    ]

    tab.click("Release the total")
    expect tab.is_visible("Publish 66 people?")
    tab.click("Publish it")
    expect tab.is_visible("Published as release 2")
  })
}

test "a blocked total shows the subtraction, and can be refused" with scenarios, test_tabs {
  play(() => {
    ((admin, grants), bo) = (open_desk(), joined("bo"))
    publish(admin, grants, [alder, birch], 44)
    id = ask_for(bo, grants, [alder])
    tab = admin.open_tab("/desk/{id}")
    expect tab.has_text(css(".check.failed"), "Subtracting reveals 3 people in Birch.")
    expect tab.texts(css(".sum dt")) == ["Release 1", "This total", "Leaves"]
    expect tab.texts(css(".sum dd")) == ["44", "− 41", "3"]
    expect tab.texts(css(".tile.exposed span")) == ["Birch"]
      and tab.is_disabled("Release the total")

    tab.click("Refuse")
    tab.click("Refuse it")
    expect tab.is_visible("This request is closed.")
    expect bo.open_tab("/requests/{id}").has_text(css(".outcome"), "protecting the privacy")
  })
}

test "an analyst tries areas on the map, and offers a suggested one" with scenarios, test_tabs {
  play(() => {
    ((admin, grants), bo) = (open_desk(), joined("bo"))
    id = ask_for(bo, grants, [birch])
    tab = admin.open_tab("/desk/{id}")
    expect tab.texts(css(".suggestion b")) == ["Add Alder", "Add Cedar"]
    expect tab.texts(css(".suggestion small")) == ["44 people", "28 people"]

    tab.click(css(".tile span", text: "Dale"))
    expect tab.texts(css(".trial")) == ["With Dale: 3 people"]
      and tab.is_disabled("Offer this area")
    tab.click("Start again")
    tab.click(css(".suggestion b", text: "Add Cedar"))
    tab.click("Offer this area")
    expect standing_of(bo, id).status == :offered(Set.of([birch, cedar]))
    expect tab.texts(css(".tile.added span")) == ["Cedar"]
  })
}

test "whichever neighborhood is removed, what's offered is what the map shows as picked"
    with scenarios, test_tabs {
  play(() => {
    ((admin, grants), bo, removed) = (open_desk(), joined("bo"), each(alder, cedar, dale, elm))
    id = ask_for(bo, grants, [birch])
    tab = admin.open_tab("/desk/{id}")
    for name in ["Alder", "Cedar", "Dale"] { tab.click(css(".tile span", text: name)) }
    places = admin.send(Server.city.overview()).neighborhoods
    admin.send(Server.city.remove(Seen.of(places[removed - 1])))
    expect becomes_true(15s, () => tab.count(css(".tile")) == 4)

    offered = [alder, birch, cedar, dale].filter(it => it != removed)
    people = offered.sum(it => [41, 3, 25, 0][it - 1])
    expect tab.texts(css(".trial b")) == ["{people} people"]
    tab.click("Offer this area")
    expect standing_of(bo, id).status == :offered(Set.of(offered))
  })
}

test "a caution shows its sum, and the analyst may still release" with scenarios, test_tabs {
  play(() => {
    (admin, grants) = open_desk()
    publish(admin, grants, [alder], 41)
    publish(admin, grants, [cedar], 25)
    tab = review_of(admin, grants, [alder, birch, cedar])
    expect tab.has_text(css(".check.caution"), "reveals 3 people in Birch")
    expect tab.texts(css(".sum dd")) == ["69", "− 41", "− 25", "3"]
    expect tab.texts(css(".tile.exposed span")) == ["Birch"]
    tab.click("Release the total")
    expect tab.has_text(css("dialog"), "it reveals a small group")
    tab.click("Publish it")
    expect tab.is_visible("Published as release 3")
  })
}

test "a caution says so when its sum only gives the most that a group can have"
    with scenarios, test_tabs {
  play(() => {
    (admin, grants) = open_desk()
    publish(admin, grants, [birch, cedar, dale], 28)
    publish(admin, grants, [dale, elm], 17)
    tab = review_of(admin, grants, [cedar, elm])
    cautions = tab.texts(css(".check.caution"))
    expect cautions[0].contains(
      "at most 1 person in Dale. This sum counts each of them at least twice."
    )
    expect cautions[1].contains("reveals at most 3 people in Birch and Dale.")
    expect tab.texts(css(".sum dd")) == ["28", "+ 17", "− 42", "3", "28", "+ 17", "− 42", "3"]
  })
}

test "four totals that point to one person get a caution on each screen, and can be released"
    with scenarios, test_tabs {
  play(() => {
    admin = draw_city()
    grants = add_count(admin, "Grants", [30, 30, 30, 1, 50])
    for id in [alder, birch, cedar] { publish(admin, grants, [id], 30) }
    tab = review_of(admin, grants, [alder, birch, cedar, dale])
    expect admin.open_tab("/desk").texts(css("tbody .badge")) == ["Allowed, with a caution"]
    expect tab.has_text(css(".check.caution"), "with 3 releases, it reveals 1 person in Dale.")
    expect tab.texts(css(".sum dt"))
      == ["This total", "Release 1", "Release 2", "Release 3", "Leaves"]
    expect tab.texts(css(".sum dd")) == ["91", "− 30", "− 30", "− 30", "1"]

    blocked = admin.open_tab("/desk/{ask_for(admin, grants, [alder, birch, dale])}")
    expect blocked.texts(css(".suggestion b")) == ["Add Elm", "Add Cedar"]
    expect blocked.texts(css(".suggestion .badge"))
      == ["Safe to release", "Allowed, with a caution"]
    blocked.click(css(".tile span", text: "Cedar"))
    expect blocked.has_text(css(".offer .check.caution"), "with 3 releases, it reveals 1 person")

    tab.click("Release the total")
    tab.click("Publish it")
    expect tab.is_visible("Published as release 4")
    expect admin.send(Server.review.try_area(grants, Set.of([elm]))).verdict is :clear
  })
}

test "a caution sets out its multiples" with scenarios, test_tabs {
  play(() => {
    admin = draw_city()
    grants = add_count(admin, "Grants", [2, 20, 30, 40])
    publish(admin, grants, [alder, birch, cedar], 52)
    publish(admin, grants, [alder, birch, dale], 62)
    publish(admin, grants, [alder, cedar, dale], 72)
    tab = review_of(admin, grants, [birch, cedar, dale])
    expect tab.has_text(
      css(".check.caution"),
      "2 people in Alder. This sum counts each of them 3 times.",
    )
    expect tab.texts(css(".sum dd")) == ["52", "+ 62", "+ 72", "− 2 × 90", "6"]
  })
}

test "the smallest groups are shown first, and the rest are counted" with scenarios, test_tabs {
  play(() => {
    admin = draw_city()
    admin.send(Server.city.add(Tile { column: 5, row: 0 }, "Fir"))
    grants = add_count(admin, "Grants", [50, 50, 9, 8, 7, 1])
    everyone = [1, 2, 3, 4, 5, 6]
    publish(admin, grants, [alder], 50)
    for (left_out, people) in [(3, 66), (4, 67), (5, 68), (6, 74)] {
      publish(admin, grants, everyone.filter(id => id != alder and id != left_out), people)
    }

    tab = review_of(admin, grants, everyone)
    cautions = tab.texts(css(".check.caution"))
    expect cautions.size == 4 and cautions[0].contains("reveals 1 person in Fir.")
    expect cautions[3] == "It reveals 1 more small group. Those above are the smallest."
    tab.click("Release the total")
    tab.click("Publish it")
    expect tab.is_visible("Published as release 6")
  })
}

test "a total of just the minimum passes, and an area around a release subtracts the other way"
    with scenarios, test_tabs {
  play(() => {
    (admin, grants) = open_desk()
    enter(admin, grants, [change(elm, 17, 10)])
    publish(admin, grants, [elm], 10)
    tab = review_of(admin, grants, [dale, elm])
    expect tab.texts(css(".check.passed")) == ["It meets the minimum of 10."]
    expect tab.texts(css(".sum dt")) == ["This total", "Release 1", "Leaves"]
    expect tab.texts(css(".sum dd")) == ["10", "− 10", "0"]
  })
}

test "a request that's already blocked isn't counted as one that a release would block"
    with scenarios {
  play(() => {
    (admin, grants) = open_desk()
    enter(admin, grants, [change(elm, 17, 8)])
    _ = ask_for(admin, grants, [elm])
    expect admin.send(Server.review.one(ask_for(admin, grants, [birch, elm]))).would_block == 0
  })
}

test "a release would block an area that's been asked for, but not one that's only been offered"
    with scenarios, test_tabs {
  is_offered = each(true, false)
  play(() => {
    ((admin, grants, _), bo) = (open_busy_desk(), joined("bo"))
    if is_offered {
      offer_area(admin, bo, ask_for(bo, grants, [birch]), [alder, birch])
    } else {
      _ = ask_for(bo, grants, [alder, birch])
    }

    tab = review_of(admin, grants, [alder])
    expect tab.texts(css(".decision .alert"))
      == if is_offered { [] } else { ["Releasing it will block 1 other open request."] }
  })
}

test "a missing figure is named, and isn't taken as zero" with scenarios, test_tabs {
  play(() => {
    (admin, grants) = open_desk()
    enter(admin, grants, [change(dale, 0, none)])
    tab = review_of(admin, grants, [cedar, dale])
    expect tab.is_visible("There's no figure for Dale.") and tab.is_disabled("Release the total")
  })
}

test "an analyst who is overtaken by a colleague's release is told why" with scenarios, test_tabs {
  play(() => {
    ((admin, grants), (cy, _)) = (open_desk(), invited("cy", :analyst))
    tab = review_of(cy, grants, [alder, birch])
    tab.click("Release the total")
    tab.set_network(:late_request(2s))
    tab.click("Publish it")
    publish(admin, grants, [alder], 41)
    expect becomes_true(
      10s,
      () => tab.has_text(css("body"), "Blocked: it differs from release 1 by 3 people."),
    )
    expect anonymous().send(Server.answers.list()).map(answer => answer.people) == [41]
  })
}

test "a total isn't published under a title that changed while the analyst was confirming"
    with scenarios, test_tabs {
  play(() => {
    ((admin, grants), (cy, _)) = (open_desk(), invited("cy", :analyst))
    tab = review_of(cy, grants, [alder])
    tab.click("Release the total")
    retitling = Edit.of(CountDetails { title: "Grants" }, CountDetails { title: "Loans" })
    _ = admin.send(Server.counts.update(grants, retitling))
    expect becomes_true(15s, () => tab.texts(css("h1")) == ["Loans"])
    tab.click("Publish it")
    expect anonymous().send(Server.answers.list()).map(answer => answer.title) == []
  })
}

test "a rename stops a release, which goes through with the new name after another look"
    with scenarios, test_tabs {
  play(() => {
    ((admin, grants), (cy, _)) = (open_desk(), invited("cy", :analyst))
    tab = review_of(cy, grants, [alder])
    tab.click("Release the total")
    rename_to(admin, alder, "Alder East")
    expect becomes_true(15s, () => tab.has_text(css("hgroup"), "asks for Alder East"))
    tab.click("Publish it")
    expect anonymous().send(Server.answers.list()).size == 0

    tab.click("Release the total")
    tab.click("Publish it")
    expect anonymous().open_tab("/answers/1").is_visible("in Alder East")
  })
}

// ## A split neighborhood

test "a neighborhood that was added after a count's first release gets a caution that names it"
    with scenarios, test_tabs {
  play(() => {
    (admin, west) = (draw_city(), 6)
    (grants, tenants) = (add_count(admin, "Grants", [44]), add_count(admin, "Tenants", [44]))
    publish(admin, grants, [alder], 44)
    admin.send(Server.city.add(Tile { column: 0, row: 1 }, "Downtown West"))
    for id in [grants, tenants] { enter(admin, id, [change(west, none, 43)]) }

    publish(admin, tenants, [alder], 44)
    expect admin.send(Server.review.try_area(tenants, Set.of([west]))).verdict is :clear

    tab = review_of(admin, grants, [west])
    expect admin.open_tab("/desk").texts(css("tbody .badge")) == ["Allowed, with a caution"]
    expect tab.texts(css(".check.caution")) == [
      "Downtown West was added after this count's first release, so it may have been carved out of a released neighborhood.",
    ]
    tab.click("Release the total")
    expect tab.has_text(css("dialog"), "may have been carved out")
    tab.click("Publish it")
    expect tab.is_visible("Published as release 3")
  })
}

// ## Two counts

const not_compared = "Other counts weren't compared. If one counts some of the same people, subtracting its totals could reveal a small group."

test "a total that's close to another count's is safe, and its review says what wasn't compared"
    with scenarios, test_tabs {
  play(() => {
    admin = draw_city()
    publish(admin, add_count(admin, "Grants", [30]), [alder], 30)
    tab = review_of(admin, add_count(admin, "Grants, under 65", [29]), [alder])
    expect tab.is_visible("Safe to release") and tab.is_visible(not_compared)
    expect tab.texts(css(".compared")) == ["Compared with the releases of “Grants, under 65”."]
  })
}

test "every review says so, whatever its verdict, and after it's decided"
    with scenarios, test_tabs {
  play(() => {
    (admin, grants) = open_desk()
    enter(admin, grants, [change(dale, 0, none)])
    publish(admin, grants, [alder], 41)
    publish(admin, grants, [cedar], 25)
    (ids, badge) = each(
      (Set.of([elm]), "Safe to release"),
      (Set.of([alder, birch, cedar]), "Allowed, with a caution"),
      (Set.of([birch]), "Blocked: too few"),
      (Set.of([alder, birch]), "Blocked: too close to a release"),
      (Set.of([dale]), "Figures missing"),
    )
    tab = review_of(admin, grants, ids.keys())
    expect tab.is_visible(badge) and tab.is_visible(not_compared)
    tab.click("Refuse")
    tab.click("Refuse it")
    expect tab.is_visible("This request is closed.") and tab.is_visible(not_compared)
  })
}

// ## A part and its whole

test "a part that's too close to its whole is blocked on each screen, and a wider area is suggested"
    with scenarios, test_tabs {
  play(() => {
    (admin, grants, young) = open_linked_desk([30, 50], [29, 31])
    publish(admin, grants, [alder], 30)
    tab = review_of(admin, young, [alder])
    expect admin.open_tab("/desk").texts(css("tbody .badge")) == ["Blocked: too close to a release"]
    expect tab.has_text(
      css(".check.failed"),
      "Subtracting reveals 1 person in Alder who is in Grants and not in Under 65.",
    )
    expect tab.texts(css(".sum dt")) == ["Release 1 Grants", "This total Under 65", "Leaves"]
    expect tab.texts(css(".sum dd")) == ["30", "− 29", "1"]
    expect tab.texts(css(".tile.exposed span")) == ["Alder"]
      and tab.is_disabled("Release the total")
    expect tab.texts(css(".suggestion b")) == ["Add Birch"]
    expect tab.texts(css(".suggestion .badge")) == ["Safe to release"]
    expect tab.texts(css(".suggestion small")) == ["60 people"]
  })
}

test "a part is blocked up to the minimum from its whole, and safe from there" with scenarios {
  play(() => {
    (people, verdict) = each((30, Verdict.too_close), (21, Verdict.too_close), (20, Verdict.clear))
    (admin, grants, young) = open_linked_desk([30, 50], [people, 31])
    publish(admin, grants, [alder], 30)
    found = admin.send(Server.review.try_area(young, Set.of([alder])))
    expect found.verdict == verdict and found.compared == 1
  })
}

test "an area of the whole that's tried around its part's is blocked, and isn't suggested"
    with scenarios, test_tabs {
  play(() => {
    (admin, grants, young) = open_linked_desk([25, 4], [22, 2])
    publish(admin, young, [alder], 22)
    tab = review_of(admin, grants, [birch])
    expect tab.count(css(".suggestion")) == 0
    tab.click(css(".tile span", text: "Alder"))
    expect tab.has_text(
      css(".offer .check.failed"),
      "7 people in Alder who are in Grants and not in Under 65, or in Birch who are in Grants.",
    )
    expect tab.texts(css(".sum dt")) == ["This total Grants", "Release 1 Under 65", "Leaves"]
    expect tab.texts(css(".sum dd")) == ["29", "− 22", "7"] and tab.is_disabled("Offer this area")
  })
}

test "a part is safe beside its whole's total for a smaller area" with scenarios {
  play(() => {
    (admin, grants, young) = open_linked_desk([25, 4], [22, 2])
    publish(admin, grants, [alder], 25)
    expect admin.send(Server.review.try_area(young, Set.of([alder, birch]))).verdict is :clear
  })
}

test "a release would block its whole's requests or its parts', but not another part's"
    with scenarios {
  play(() => {
    (admin, grants, young) = open_linked_desk([30, 50, 8], [29, 31, 8])
    ids = [grants, young].map(count_id => ask_for(admin, count_id, [alder]))
    would_block = ids.map(id => admin.send(Server.review.one(id)).would_block)
    expect would_block == [1, 1]

    // The first of these is blocked already, and the second isn't inside the whole's area.
    _ = ask_for(admin, young, [cedar])
    _ = ask_for(admin, young, [alder, birch])
    _ = ask_for(admin, add_part(admin, grants, "Women", [28], name: "By sex"), [alder])
    expect ids.map(id => admin.send(Server.review.one(id)).would_block) == [2, 1]
  })
}

test "a review names the counts of a part's own breakdown, or of all of a whole's"
    with scenarios, test_tabs {
  play(() => {
    admin = draw_city()
    grants = add_count(admin, "Grants", [30])
    young = add_part(admin, grants, "Under 30", [12])
    _ = add_part(admin, grants, "30 to 64", [17])
    women = add_part(admin, grants, "Women", [17], name: "By sex")
    publish(admin, grants, [alder], 30)
    publish(admin, young, [alder], 12)

    tab = review_of(admin, women, [alder])
    expect tab.is_visible("Safe to release") and tab.is_visible(not_compared)
    expect tab.texts(css(".compared")) == ["Compared with the releases of “Women” and “Grants”."]
    expect tab.texts(css(".check"))[1]
      == "It differs by at least 10 from the one release that a reader could subtract, or subtract it from."

    others = [grants, young].map(
      id => admin.send(Server.review.one(ask_for(admin, id, [elm]))).other_counts
    )
    expect others == [["Under 30", "30 to 64", "Women"], ["Grants", "30 to 64"]]
  })
}

test "a new neighborhood's caution goes by the first release of any count that's compared"
    with scenarios, test_tabs {
  play(() => {
    ((admin, grants, young), north) = (open_linked_desk([44], []), 6)
    (aged, women) = (
      add_part(admin, grants, "Over 80", [12]),
      add_part(admin, grants, "Women", [], name: "By sex"),
    )
    (first_id, people) = each((copy grants, 44), (copy aged, 12))
    publish(admin, first_id, [alder], people)
    admin.send(Server.city.add(Tile { column: 0, row: 1 }, "North"))
    for (id, figure) in [(grants, 43), (young, 30), (women, 20)] {
      enter(admin, id, [change(north, none, figure)])
    }

    expect review_of(admin, young, [north]).texts(css(".check.caution")) == [
      "North was added after the linked counts' first release, so it may have been carved out of a released neighborhood.",
    ]

    verdicts =
      [grants, women].map(id => admin.send(Server.review.try_area(id, Set.of([north]))).verdict)
    expect verdicts == [:risky, if first_id == grants { :risky } else { :clear }]
  })
}

// ## Groups

test "two parts that leave one person in the rest get a caution, and can be released"
    with scenarios, test_tabs {
  play(() => {
    admin = draw_city()
    grants = add_count(admin, "Grants", [30])
    (young, middle) =
      (add_part(admin, grants, "Under 30", [12]), add_part(admin, grants, "30 to 64", [17]))
    publish(admin, grants, [alder], 30)
    publish(admin, young, [alder], 12)
    tab = review_of(admin, middle, [alder])
    expect admin.open_tab("/desk").texts(css("tbody .badge")) == ["Allowed, with a caution"]
    expect tab.count(css(".check.caution")) == 1
    expect tab.has_text(
      css(".check.caution"),
      "reveals 1 person in Alder who is in the rest of “By age”.",
    )
    expect tab.texts(css(".sum dt"))
      == ["Release 1 Grants", "This total 30 to 64", "Release 2 Under 30", "Leaves"]
    expect tab.texts(css(".sum dd")) == ["30", "− 17", "− 12", "1"]
    tab.click("Release the total")
    tab.click("Publish it")
    expect tab.is_visible("Published as release 3")
  })
}

// Returns the admin, and the ids of the whole and of its two parts.
fn open_covered_desk() -> (TestClient, List<Text>) {
  (admin, grants, young) = open_linked_desk([39, 1, 50], [20, 1, 30])
  aged = add_part(admin, grants, "65 and over", [19, 0, 20])
  set_covering(admin, grants)
  (admin, [grants, young, aged])
}

test "a breakdown that covers everyone has no rest to get a caution" with scenarios {
  play(() => {
    (admin, ids) = open_covered_desk()
    for at, people in [50, 30, 20] {
      expect admin.send(Server.review.try_area(ids[at], Set.of([cedar]))).verdict is :clear
      publish(admin, ids[at], [cedar], people)
    }
  })
}

test "parts that cover everyone add up to a total of the whole, which can be subtracted from"
    with scenarios, test_tabs {
  play(() => {
    (admin, ids) = open_covered_desk()
    publish(admin, ids[1], [alder, birch], 21)
    publish(admin, ids[2], [alder, birch], 19)
    tab = review_of(admin, ids[0], [alder])
    expect tab.count(css(".check.caution")) == 1
    expect tab.has_text(css(".check.caution"), "reveals 1 person in Birch who is in Grants.")
    expect tab.texts(css(".sum dd")) == ["21", "+ 19", "− 39", "1"]
    set_covering(admin, ids[0], covers_everyone: false)
    expect admin.send(Server.review.try_area(ids[0], Set.of([alder]))).verdict is :clear
  })
}

test "a whole's own caution is shown once, however many breakdowns it has" with scenarios {
  play(() => {
    (admin, grants, _) = open_linked_desk([41, 3, 25], [20, 1])
    _ = add_part(admin, grants, "Women", [], name: "By sex")
    publish(admin, grants, [alder], 41)
    publish(admin, grants, [cedar], 25)
    found = admin.send(Server.review.try_area(grants, Set.of([alder, birch, cedar])))
    expect found.cautions.small_groups.map(it => (it.people, it.who))
      == [(3, [Share { who: :count("Grants"), area: Set.of([birch]) }])]
  })
}

test "an area can be tried with a neighborhood that's just been removed, whose figures don't fit"
    with scenarios {
  play(() => {
    admin = draw_city()
    (grants, young) = (add_count(admin, "Grants", [5, 50]), add_count(admin, "Under 65", [9, 20]))
    admin.send(Server.city.remove(Seen.of(admin.send(Server.city.overview()).neighborhoods[0])))
    link_part(admin, young, grants)
    expect admin.send(Server.review.try_area(each(grants, young), Set.of([alder, birch]))).verdict
      is :clear
  })
}

test "linked counts can have the largest figures that are allowed" with scenarios {
  play(() => {
    (most, both) = (100_000_000, Set.of([alder, birch]))
    (admin, grants, young) = open_linked_desk([most, most], [3, 4])
    expect admin.send(Server.review.try_area(grants, both)).verdict is :clear
    publish(admin, grants, both.keys(), 2 * most)
    enter(admin, young, [change(alder, 3, most), change(birch, 4, most - 10)])
    expect admin.send(Server.review.try_area(young, both)).verdict is :clear
  })
}
