import test_tabs { css }
import server/scenarios { TestClient, wait }
import ./city { alder, birch, draw_city }
import ./decisions { publish }
import ./main { play }

// Adds a count that has these figures for Alder, Birch and so on, and returns its id.
pub fn add_count(analyst: TestClient, title: Str, people: [Int]) -> Text {
  id = analyst.send(Server.counts.add(CountDetails { title }))
  var changes = List<FigureChange>()
  for i, figure in people {
    changes.push(FigureChange { neighborhood_id: i + 1, was: none, now: figure })
  }

  analyst.send(Server.figures.enter(id, changes))
  id
}

pub fn change(neighborhood_id: Int, was: People?, now: People?) -> FigureChange {
  FigureChange { neighborhood_id, was, now }
}

pub fn saved_figures(analyst: TestClient, id: Str) -> List<People?> {
  analyst.send(Server.figures.sheet(id)).figures.map(figure => figure.people)
}

test "a figure can be changed or cleared, and zero isn't a blank" with scenarios {
  play(() => {
    admin = draw_city()
    id = add_count(admin, "Grants", [40, 3, 0])
    admin.send(Server.figures.enter(id, [change(alder, 40, 41), change(birch, 3, none)]))
    expect saved_figures(admin, id) == [some(41), none, some(0), none, none]
    expect admin.send(Server.figures.progress())[0].entered == 2
  })
}

test "a paste from a screen that's out of date saves nothing" with scenarios {
  play(() => {
    admin = draw_city()
    id = add_count(admin, "Grants", [40, 3])
    expect admin.send(Server.figures.enter(id, [
      change(alder, 40, 41),
      change(birch, 2, 7),
    ])) fails e
      and e.message == "Someone has just changed the figure for Birch, so nothing was saved."
    expect saved_figures(admin, id)[..2] == [some(40), some(3)]
  })
}

// ## Through the page

test "an analyst adds a count, and types and pastes its figures" with scenarios, test_tabs {
  play(() => {
    tab = draw_city().open_tab("/counts")
    tab.click("New count")
    tab.type("Title", "Grants")
    tab.click("Add")
    tab.click(css("tbody td", text: "Alder"))
    tab.press("arrowright")
    tab.paste(css("[role=grid]"), "1200\n10\n0\n9")
    expect tab.texts(css(".stats dd")) == ["4 of 5", "1,219", "2"]
    expect tab.texts(css(".tile b")) == ["1,200", "10", "0", "9", "–"]
    expect tab.texts(css(".tile.few span")) == ["Cedar", "Dale"]

    tab.double_click(css("tbody td", text: "9"))
    tab.type(css("tbody input"), "-4")
    tab.press("enter")
    expect tab.has_text(css("body"), "Enter a whole number of people.")
    tab.type(css("tbody input"), "14")
    tab.press("enter")
    expect tab.texts(css(".stats dd")) == ["4 of 5", "1,224", "1"]

    tab.click("Edit details")
    tab.click("Open to requests")
    tab.click("Save")
    tab.click("Counts")
    expect tab.is_visible("4 of 5 figures") and tab.is_visible("Closed to requests")
  })
}

test "a paste goes around the figures that are locked" with scenarios, test_tabs {
  play(() => {
    admin = draw_city()
    id = add_count(admin, "Grants", [40, 30, 20])
    publish(admin, id, [birch], 30)
    tab = admin.open_tab("/counts/{id}")
    expect tab.count(css(".locked")) == 1
    tab.click(css("tbody td", text: "40"))
    tab.paste(css("[role=grid]"), "41\n31\n21")
    expect saved_figures(admin, id)[..3] == [some(41), some(30), some(21)]
  })
}

test "a figure that's corrected before its first save has finished ends up as the correction"
    with scenarios, test_tabs {
  play(() => {
    admin = draw_city()
    id = add_count(admin, "Grants", [41])
    tab = admin.open_tab("/counts/{id}")
    tab.click(css("tbody td", text: "41"))
    tab.set_network(:late_request(5s))
    correction = each(25, 41)
    tab.paste(css("[role=grid]"), "52")
    tab.paste(css("[role=grid]"), "{correction}")
    wait(30s)
    expect saved_figures(admin, id)[0] == correction
  })
}

test "whatever the network does, what was last put in each cell is saved and shown"
    with scenarios, test_tabs {
  set_time_limit(5m)
  play(() => {
    admin = draw_city()
    id = add_count(admin, "Grants", [1, 1])
    tab = admin.open_tab("/counts/{id}")
    tab.click(css("tbody td", text: "Alder"))
    tab.press("arrowright")
    tab.set_network(each(:late_request(5s), :lost_request(1), :lost_reply(1)))

    // The first save is held up, and those after it aren't.
    tab.paste(css("[role=grid]"), "2\n2")
    tab.set_network(:ok)
    tab.paste(css("[role=grid]"), each("1\n3", "3\n2"))
    last = each(1, 2)
    tab.paste(css("[role=grid]"), "{last}\n1")
    wait(30s)
    expect saved_figures(admin, id)[..2] == [some(last), some(1)]
    expect tab.texts(css("tbody td"))[..4] == ["Alder", "{last}", "Birch", "1"]
    expect not tab.has_text(css("body"), "Someone has just changed")
  })
}

test "an edit that a colleague overtakes is refused, and their figure is shown"
    with scenarios, test_tabs {
  play(() => {
    admin = draw_city()
    id = add_count(admin, "Grants", [41])
    tab = admin.open_tab("/counts/{id}")
    tab.click(css("tbody td", text: "41"))
    tab.set_network(:late_request(5s))
    tab.paste(css("[role=grid]"), "52")
    admin.send(Server.figures.enter(id, [change(alder, 41, 14)]))
    wait(30s)
    expect tab.has_text(css("body"), "Someone has just changed the figure for Alder")
    expect tab.texts(css("tbody td"))[..2] == ["Alder", "14"]
  })
}
