import calls { Edit }
import tasks
import test_tabs { BrowserTab, css }
import server/scenarios { TestClient, anonymous, becomes_true, kill, start }
import ./answers
import ./city
import ./figures
import ./main { play }
import ./review
import ./helpers/accounts { invited }
import ./helpers/asking { publish }
import ./helpers/desks { open_linked_desk }
import ./helpers/entering {
  add_count, add_part, change, enter, link_part, placing_of, saved_figures, set_covering,
  unlink_part,
}
import ./helpers/maps { alder, birch, cedar, draw_city }

// Each count that this one could be a part of, with its breakdowns.
fn wholes_for(analyst: TestClient, count_id: Str) -> List<Text> {
  wholes = analyst.send(Server.breakdowns.of_count(count_id)).wholes
  wholes.map(it => "{it.title}: {it.breakdowns.join(", ")}")
}

test "a count can't be a part of itself or of a part, and a whole can't be a part" with scenarios {
  play(() => {
    (admin, grants, young) = open_linked_desk([30], [12])
    other = add_count(admin, "Other", [])
    expect link_part(admin, other, other) fails e and e.message.contains("a part of itself")
    expect link_part(admin, other, young) fails e
      and e.message == "Under 65 is a part, so it can't have parts of its own."
    expect link_part(admin, grants, other) fails e
      and e.message == "Grants has parts of its own, so it can't be a part."
    expect link_part(admin, other, "nothing") fails e and e.kind is :not_found
    expect wholes_for(admin, other) == ["Grants: By age"]
  })
}

test "a part whose breakdown has a stray space in its name is compared with the other parts"
    with scenarios {
  play(() => {
    (admin, grants, young) = open_linked_desk([41], [20])
    middle = add_part(admin, grants, "30 to 64", [19], name: "By  age")
    publish(admin, grants, [alder], 41)
    publish(admin, young, [alder], 20)
    found = admin.send(Server.review.try_area(middle, Set.of([alder])))
    expect found.verdict is :risky and found.cautions.small_groups.map(it => it.people) == [2]
    expect wholes_for(admin, middle) == ["Grants: By age"]
  })
}

test "a breakdown is found whatever the case of its name, and goes with its last part"
    with scenarios {
  play(() => {
    (admin, grants, young) = open_linked_desk([30], [12])
    (aged, loans) =
      (add_part(admin, grants, "Over 80", [], name: "BY AGE "), add_count(admin, "Loans", []))
    expect wholes_for(admin, young) == ["Grants: By age", "Loans: "]
    link_part(admin, young, grants, name: "By work")
    expect wholes_for(admin, young) == ["Grants: By age, By work", "Loans: "]
    link_part(admin, young, loans)
    unlink_part(admin, aged)
    expect wholes_for(admin, young) == ["Grants: ", "Loans: By age", "Over 80: "]
  })
}

test "a part can be moved or unlinked until it has a release, even if its whole has one"
    with scenarios {
  play(() => {
    (admin, grants, young) = open_linked_desk([30], [12])
    publish(admin, grants, [alder], 30)
    unlink_part(admin, young)
    link_part(admin, young, grants, name: "By work")
    publish(admin, young, [alder], 12)
    kill()
    start([])
    expect unlink_part(admin, young) fails e
      and e.message == "Under 65 has a release, so it can't be moved or unlinked."
    expect link_part(admin, young, grants) fails e and e.message.contains("has a release")
    expect placing_of(admin, young).link
      == Link { whole_id: grants, whole: "Grants", breakdown: "By work" }
  })
}

test "a link isn't made for good by someone who thought that it could be undone" with scenarios {
  play(() => {
    admin = draw_city()
    (grants, young) = (add_count(admin, "Grants", [30]), add_count(admin, "Under 65", [12]))
    stale = Server.breakdowns.link(Seen.of(placing_of(admin, young)), grants, "By age")
    publish(admin, young, [alder], 12)
    expect admin.send(stale) fails e and e.code == "changed_elsewhere"
    expect placing_of(admin, young).link is none
  })
}

// ## Figures that add up

test "a change that leaves the parts with more than the whole is refused, and saves nothing"
    with scenarios {
  play(() => {
    (admin, grants, _) = open_linked_desk([30, 50], [12])
    middle = add_part(admin, grants, "30 to 64", [])
    paste = [change(birch, none, 20), change(alder, none, 19)]
    expect enter(admin, middle, paste) fails e
      and e.message
        == "Nothing was saved. In Alder, the parts of “By age” would add up to 31 and Grants would have 30."
    expect saved_figures(admin, middle).all(people => people is none)

    expect enter(admin, grants, [change(alder, 30, 11)]) fails e and e.message.contains("In Alder")
    expect saved_figures(admin, grants)[0] == 30

    large = add_count(admin, "Large", [31])
    expect link_part(admin, large, grants, name: "By size") fails e
      and e.message.contains("In Alder")
    expect wholes_for(admin, large) == ["Grants: By age"]
  })
}

test "a breakdown that covers everyone has to equal its whole, once all are entered"
    with scenarios {
  play(() => {
    (admin, grants, young) = open_linked_desk([30, 50], [12, 20])
    middle = add_part(admin, grants, "30 to 64", [17])
    expect set_covering(admin, grants) fails e
      and e.message
        == "Nothing was saved. In Alder, the parts of “By age” would add up to 29 and Grants would have 30, though it covers everyone."
    enter(admin, middle, [change(alder, 17, 18)])
    set_covering(admin, grants)

    expect enter(admin, middle, [change(birch, none, 29)]) fails e
      and e.message.contains("In Birch")
    expect unlink_part(admin, young) fails e and e.message.contains("In Alder")
    expect link_part(admin, young, grants, name: "By work") fails e
      and e.message.contains("In Alder")
    set_covering(admin, grants, covers_everyone: false)
    unlink_part(admin, young)
  })
}

test "a blank whole, and a neighborhood that's been removed, hold nothing up" with scenarios {
  play(() => {
    admin = draw_city()
    (grants, young) = (add_count(admin, "Grants", [5]), add_count(admin, "Under 65", [9, 70]))
    admin.send(Server.city.remove(Seen.of(admin.send(Server.city.overview()).neighborhoods[0])))
    expect link_part(admin, young, grants) succeeds
    expect set_covering(admin, grants) succeeds
  })
}

test "of two figures that fit alone and are entered at once, only one is saved" with scenarios {
  play(() => {
    (admin, grants, young) = open_linked_desk([30], [])
    (ids, (cy, _)) = ([young, add_part(admin, grants, "65 and over", [])], invited("cy", :analyst))
    analysts = [admin, cy]
    simulate(only: [], () => {
      replies = tasks.map_index(2, i => {
        analysts[i].post_call(Server.figures.enter(ids[i], [change(alder, none, 20)]))
      })

      expect replies.count(reply => reply.contains("would add up to 40")) == 1
      expect ids.count(id => saved_figures(cy, id)[0] == 20) == 1
    })
  })
}

// ## Through the page

test "the whole's page shows each breakdown's figures side by side, with the rest"
    with scenarios, test_tabs {
  play(() => {
    (admin, grants, young) = open_linked_desk([30, 1200], [12, 200])
    middle = add_part(admin, grants, "30 to 64", [17])
    _ = add_part(admin, grants, "Women", [16], name: "By sex")
    tab = admin.open_tab("/counts/{grants}")
    (by_age, by_sex) = ("[aria-label='By age']", "[aria-label='By sex']")
    expect tab.texts(css("section{by_age} thead th"))
      == ["Neighborhood", "Grants", "Under 65", "30 to 64", "The rest"]
    expect tab.texts(css("section{by_age} tbody td"))[..10]
      == ["Alder", "30", "12", "17", "1", "Birch", "1,200", "200", "–", "–"]
    expect tab.texts(css("section{by_sex} tbody td"))[..4] == ["Alder", "30", "16", "14"]
    expect admin.open_tab("/counts/{young}").count(css(".breakdown")) == 0

    tab.click("By age covers everyone")
    expect tab.has_text(css("body"), "Nothing was saved. In Alder")
    expect not tab.is_checked("By age covers everyone")
    enter(admin, middle, [change(alder, 17, 18)])
    tab.click("By age covers everyone")
    expect tab.is_checked("By age covers everyone")
    expect tab.texts(css("section{by_age} tbody td"))[..5] == ["Alder", "30", "12", "18", "Birch"]
  })
}

test "a breakdown's table says when some of its columns are off the screen"
    with scenarios, test_tabs {
  play(() => {
    (admin, grants, _) = open_linked_desk([30], [12])
    tab = admin.open_tab("/counts/{grants}")
    tab.resize(600, 800)
    expect tab.count(css(".more-columns, .more-ahead")) == 0

    for title in ["Pensioners", "Centenarians", "Undeclared"] {
      _ = add_part(admin, grants, title, [1])
    }

    expect becomes_true(15s, () => tab.is_visible("Scroll sideways to see all 7 columns."))
    expect not tab.overflows_horizontally(css("html"))
    tab.scroll_by(css(".more-ahead"), 1000.0, 0.0)
    expect becomes_true(1s, () => tab.count(css(".more-ahead")) == 0)
    tab.resize(1280, 800)
    expect becomes_true(1s, () => tab.count(css(".more-columns")) == 0)
  })
}

fn link_by_form(tab: BrowserTab, whole_id: Str, name: Str) {
  tab.type("Whole", whole_id)
  tab.type("Breakdown", name)
  tab.click("Link")
}

test "an analyst links a count, moves it and unlinks it" with scenarios, test_tabs {
  play(() => {
    admin = draw_city()
    (grants, loans) = (add_count(admin, "Grants", [30]), add_count(admin, "Loans", [11]))
    tab = admin.open_tab("/counts/{add_count(admin, "Under 65", [12])}")
    tab.click("Link as a part")
    link_by_form(tab, loans, "By age")
    expect tab.has_text(css("dialog"), "Nothing was saved. In Alder")
    link_by_form(tab, grants, "By age")
    expect tab.is_visible("A part of Grants, in “By age”.") and tab.count(css("dialog")) == 0
    expect not admin.open_tab("/counts/{grants}").is_visible("Link as a part")

    tab.click("Move")
    link_by_form(tab, grants, "By work")
    expect tab.is_visible("A part of Grants, in “By work”.")
    tab.click("Unlink")
    expect tab.is_visible("Link as a part")
  })
}

test "a part's card names its whole and its breakdown, until it's unlinked"
    with scenarios, test_tabs {
  play(() => {
    admin = draw_city()
    women = add_part(admin, add_count(admin, "Grants", [30]), "Women", [16], name: "By sex")
    tab = admin.open_tab("/counts")
    expect tab.texts(css(".cards > a"))
      == ["Grants 1 of 5 figures", "Women A part of Grants, in “By sex”. 1 of 5 figures"]
    unlink_part(admin, women)
    expect becomes_true(15s, () => tab.texts(css(".cards > a"))[1] == "Women 1 of 5 figures")
  })
}

test "a link that can't be undone asks for confirmation" with scenarios, test_tabs {
  play(() => {
    admin = draw_city()
    (grants, young) = (add_count(admin, "Grants", [30]), add_count(admin, "Under 65", [12]))
    publish(admin, young, [alder], 12)
    tab = admin.open_tab("/counts/{young}")
    tab.click("Link as a part")
    link_by_form(tab, grants, "By age")
    expect tab.has_text(css("dialog.confirm"), "it will stay a part of Grants, in “By age”")
    tab.click(css("dialog.confirm button", text: "Cancel"))
    expect placing_of(admin, young).link is none

    tab.click("Link")
    tab.click("Link it")
    expect tab.is_visible("It has a release, so it can't be moved or unlinked.")
    expect not tab.is_visible("Unlink") and not tab.is_visible("Move")
  })
}

test "releases stand when their counts are linked, and the pair is shown"
    with scenarios, test_tabs {
  play(() => {
    admin = draw_city()
    (grants, young) = (add_count(admin, "Grants", [30, 50]), add_count(admin, "Under 65", [29, 45]))
    publish(admin, grants, [alder], 30)
    publish(admin, young, [alder], 29)
    tab = admin.open_tab("/counts/{young}")
    tab.click("Link as a part")
    link_by_form(tab, grants, "By age")
    tab.click("Link it")
    for page in [tab, admin.open_tab("/counts/{grants}")] {
      expect page.is_visible("1 pair of releases would be blocked today")
      expect page.texts(css(".sum dt")) == ["Release 1 Grants", "Release 2 Under 65", "Leaves"]
      expect page.texts(css(".sum dd")) == ["30", "− 29", "1"]
    }

    kill()
    start([])
    expect anonymous().send(Server.answers.list()).map(answer => answer.people) == [29, 30]
    expect unlink_part(admin, young) fails e and e.message.contains("has a release")
    expect admin.send(Server.review.try_area(grants, Set.of([birch]))).verdict is :clear
    publish(admin, grants, [birch], 50)
    expect admin.send(Server.review.try_area(young, Set.of([birch]))).verdict is :too_close
  })
}

// The numbers of each pair of releases that's listed on the count's page.
fn pairs_for(analyst: TestClient, count_id: Str) -> List<List<Int>> {
  gaps = analyst.send(Server.breakdowns.of_count(count_id)).gaps
  gaps.map(gap => gap.terms.filter_map(term => term.number))
}

test "each pair that today's minimum would block is listed, and no other" with scenarios {
  play(() => {
    admin = draw_city()
    grants = add_count(admin, "Grants", [30, 50, 40])
    young = add_count(admin, "Under 65", [29, 45, 28])
    for (id, people) in [(alder, 30), (birch, 50), (cedar, 40)] {
      publish(admin, grants, [id], people)
    }

    for (id, people) in [(alder, 29), (birch, 45), (cedar, 28)] {
      publish(admin, young, [id], people)
    }

    link_part(admin, young, grants)
    expect pairs_for(admin, grants) == [[1, 4], [2, 5]]
    expect pairs_for(admin, add_part(admin, grants, "65 and over", [])) == []
    _ = admin.send(Server.city.set_minimum(Edit.of(10, 13)))
    expect pairs_for(admin, young) == [[1, 4], [2, 5], [3, 6]]
  })
}
