import random
import test_tabs { css }
import server/scenarios { TestClient, becomes_true, wait }
import ../share/map { Tile }
import ./city
import ./main { play }
import ./helpers/asking { publish }
import ./helpers/entering { add_count, add_part, change, enter, saved_figures }
import ./helpers/grids { choose_figure, grid, names_shown, type_down }
import ./helpers/maps { alder, birch, draw_city, draw_map }

test "a figure can be changed or cleared, and zero isn't a blank" with scenarios {
  play(() => {
    admin = draw_city()
    id = add_count(admin, "Grants", [40, 3, 0])
    enter(admin, id, [change(alder, 40, 41), change(birch, 3, none)])
    expect saved_figures(admin, id) == [some(41), none, some(0), none, none]
    expect admin.send(Server.figures.progress())[0].entered == 2
  })
}

test "a figure that already has its new value isn't counted as changed" with scenarios {
  play(() => {
    admin = draw_city()
    id = add_count(admin, "Grants", [40, 3])
    changes = [change(alder, 39, 40), change(birch, 3, 4)]
    expect admin.send(Server.figures.enter(id, changes)) == 1
    expect admin.send(Server.figures.enter(id, changes)) == 0
  })
}

test "a paste from a screen that's out of date saves nothing" with scenarios {
  play(() => {
    admin = draw_city()
    id = add_count(admin, "Grants", [40, 3])
    expect enter(admin, id, [change(alder, 40, 41), change(birch, 2, 7)]) fails e
      and e.message == "Someone has just changed the figure for Birch, so nothing was saved."
    expect saved_figures(admin, id)[..2] == [some(40), some(3)]
  })
}

test "only a locked figure can be marked as wrong, and it stays locked" with scenarios {
  play(() => {
    admin = draw_city()
    id = add_count(admin, "Grants", [410, 30])
    publish(admin, id, [alder], 410)
    expect admin.send(Server.figures.set_wrong(id, birch, true)) fails e
      and e.message == "The figure for Birch isn't locked, so it can be corrected instead."
    admin.send(Server.figures.set_wrong(id, alder, true))
    expect enter(admin, id, [change(alder, 410, 41)]) fails e
      and e.message.contains("its figure can't change")
  })
}

// ## Through the page

test "an analyst marks a locked figure as wrong, and takes the mark off" with scenarios, test_tabs {
  play(() => {
    admin = draw_city()
    id = add_count(admin, "Grants", [410, 30, 25])
    publish(admin, id, [alder, birch], 440)
    tab = admin.open_tab("/counts/{id}")
    tab.click("People")  // The button has to follow the rows on the screen.
    tab.click(css("tbody td", text: "25"))
    expect tab.count(css(".sheet > button")) == 0
    tab.click(css("tbody td", text: "Alder"))
    tab.click("Mark Alder as wrong")
    expect tab.texts(css("tbody tr"))[..3] == ["Cedar 25", "Birch 30", "Alder Wrong 410"]
    tab.click("Take the mark off Alder")
    expect tab.texts(css("tbody tr"))[..3] == ["Cedar 25", "Birch 30", "Alder 410"]
  })
}

test "an analyst adds a count, and types and pastes its figures" with scenarios, test_tabs {
  play(() => {
    tab = draw_city().open_tab("/counts")
    tab.click("New count")
    tab.type("Title", "Grants")
    tab.click("Add")
    tab.click(css("tbody td", text: "Alder"))
    tab.press("arrowright")
    tab.paste(css("[role=grid]"), "1200\n10\n0\n9")
    expect tab.texts(css(".stats dd")) == ["4 of 5", "1,219", "2"]
    expect tab.texts(css(".tile b")) == ["1,200", "10", "0", "9", "–"]
    expect tab.texts(css(".tile.few span")) == ["Cedar", "Dale"]

    tab.double_click(css("tbody td", text: "9"))
    tab.type(css("tbody input"), "-4")
    tab.press("enter")
    expect tab.has_text(css("body"), "Enter a whole number of people.")
    tab.type(css("tbody input"), "14")
    tab.press("enter")
    expect tab.texts(css(".stats dd")) == ["4 of 5", "1,224", "1"]

    tab.click("Edit details")
    tab.click("Open to requests")
    tab.click("Save")
    tab.click("Counts")
    expect tab.is_visible("4 of 5 figures") and tab.is_visible("Closed to requests")
  })
}

test "a paste goes around the figures that are locked" with scenarios, test_tabs {
  play(() => {
    admin = draw_city()
    id = add_count(admin, "Grants", [40, 30, 20])
    publish(admin, id, [birch], 30)
    tab = admin.open_tab("/counts/{id}")
    expect tab.count(css(".locked")) == 1
    tab.click(css("tbody td", text: "40"))
    tab.paste(css("[role=grid]"), "41\n31\n21")
    expect saved_figures(admin, id)[..3] == [some(41), some(30), some(21)]
  })
}

test "a figure that's corrected before its first save has finished ends up as the correction"
    with scenarios, test_tabs {
  play(() => {
    admin = draw_city()
    id = add_count(admin, "Grants", [41])
    tab = admin.open_tab("/counts/{id}")
    tab.click(css("tbody td", text: "41"))
    tab.set_network(:late_request(5s))
    correction = each(25, 41)
    tab.paste(css("[role=grid]"), "52")
    tab.paste(css("[role=grid]"), "{correction}")
    wait(30s)
    expect saved_figures(admin, id)[0] == correction
  })
}

test "whatever the network does, what was last put in each cell is saved and shown"
    with scenarios, test_tabs {
  set_time_limit(5m)
  play(() => {
    admin = draw_city()
    id = add_count(admin, "Grants", [1, 1])
    tab = admin.open_tab("/counts/{id}")
    tab.click(css("tbody td", text: "Alder"))
    tab.press("arrowright")
    tab.set_network(each(:late_request(5s), :lost_request(1), :lost_reply(1)))

    // The first save is held up, and those after it aren't.
    tab.paste(css("[role=grid]"), "2\n2")
    tab.set_network(:ok)
    tab.paste(css("[role=grid]"), each("1\n3", "3\n2"))
    last = each(1, 2)
    tab.paste(css("[role=grid]"), "{last}\n1")
    wait(30s)
    expect saved_figures(admin, id)[..2] == [some(last), some(1)]
    expect tab.texts(css("tbody td"))[..4] == ["Alder", "{last}", "Birch", "1"]
    expect not tab.has_text(css("body"), "Someone has just changed")
  })
}

test "an edit that a colleague overtakes is refused, and their figure is shown"
    with scenarios, test_tabs {
  play(() => {
    admin = draw_city()
    id = add_count(admin, "Grants", [41])
    tab = admin.open_tab("/counts/{id}")
    tab.click(css("tbody td", text: "41"))
    tab.set_network(:late_request(5s))
    tab.paste(css("[role=grid]"), "52")
    enter(admin, id, [change(alder, 41, 14)])
    wait(30s)
    expect tab.has_text(css("body"), "Someone has just changed the figure for Alder")
    expect tab.texts(css("tbody td"))[..2] == ["Alder", "14"]
  })
}

// ## Which neighborhood gets a figure

const wards: List<Text> = ["Ward 1", "Ward 2", "Ward 3", "Ward 10", "Ward 11"]

fn wards_up_to(last: Int) -> List<Text> { List.filled_by(last, at => "Ward {at + 1}") }

// Draws the wards, whose ids are from 1, and adds a count. Returns the admin and its id.
fn open_wards(people: [Int], names: [Text] = wards) -> (TestClient, Text) {
  admin = draw_map(names)
  (admin, add_count(admin, "Grants", people))
}

// The saved figures in the order of the ids, as in "40 3 - 60 12".
fn by_id(analyst: TestClient, id: Str) -> Text {
  saved = analyst.send(Server.figures.sheet(id)).figures.sorted_by(it => it.neighborhood_id)
  saved.map(it => it.people.map(people => "{people}") else "-").join(" ")
}

test "tables start with Ward 2 before Ward 10, and a bare column goes by the screen"
    with scenarios, test_tabs {
  play(() => {
    (admin, id) = open_wards([])
    _ = add_part(admin, id, "Under 65", [])
    tab = admin.open_tab("/counts/{id}")
    expect names_shown(tab) == wards and tab.texts(css(".breakdown tbody td:first-child")) == wards
    choose_figure(tab, 0)
    tab.paste(grid, "40\n3\n25\n60\n12")
    expect by_id(admin, id) == "40 3 25 60 12"
  })
}

test "pasted rows go to the neighborhoods that they name" with scenarios, test_tabs {
  play(() => {
    (admin, id) = open_wards([40, 3, 25, 60, 12])
    tab = admin.open_tab("/counts/{id}")
    tab.click(css("tbody td", text: each("Ward 1", "40", "12")))
    tab.paste(grid, "Ward 11\t14\r\nward 2\t4\r\n")
    expect by_id(admin, id) == "40 4 25 60 14"
  })
}

test "a paste with an unknown or repeated name saves nothing, and says which"
    with scenarios, test_tabs {
  (pasted, problem) = each(
    ("Ward 1\t50\nWard 12\t7", "“Ward 12” isn't on the map."),
    ("Ward 3\t26\nWard 1\t50\nWard 3\t26", "Ward 3 is named more than once."),
  )
  play(() => {
    (admin, id) = open_wards([40, 4, 25, 60, 14])
    tab = admin.open_tab("/counts/{id}")
    tab.click(css("tbody td", text: "Ward 1"))
    tab.paste(grid, pasted)
    expect by_id(admin, id) == "40 4 25 60 14"
    expect tab.is_visible("Nothing was saved. {problem}")
  })
}

test "pasted rows go around the figures that are locked too" with scenarios, test_tabs {
  play(() => {
    (admin, id) = open_wards([40, 4, 25, 60, 14])
    publish(admin, id, [1], 40)
    tab = admin.open_tab("/counts/{id}")
    tab.click(css("tbody td", text: "Ward 1"))
    tab.paste(grid, "Ward 1\t50\nWard 3\t26")
    expect by_id(admin, id) == "40 4 26 60 14"
    expect tab.is_visible("Changed 1 figure. Skipped 1 that's locked.")
  })
}

test "rows keep their places during typing, until a heading is pressed" with scenarios, test_tabs {
  play(() => {
    (admin, id) = open_wards([0, 3, 17])
    tab = admin.open_tab("/counts/{id}")
    tab.click("People")
    choose_figure(tab, 0)
    type_down(tab, [5, 6, 7, 1])
    expect by_id(admin, id) == "5 6 7 1 -" and names_shown(tab) == wards
    tab.click("People")
    expect names_shown(tab) == ["Ward 3", "Ward 2", "Ward 1", "Ward 10", "Ward 11"]
  })
}

test "a neighborhood that's added while the table is open comes last, until a reload"
    with scenarios, test_tabs {
  play(() => {
    admin = draw_city()
    tab = admin.open_tab("/counts/{add_count(admin, "Grants", [41, 3, 25, 60])}")
    admin.send(Server.city.add(Tile { column: 0, row: 1 }, "Ash"))
    expect becomes_true(15s, () => names_shown(tab).size == 6)
    expect names_shown(tab) == ["Alder", "Birch", "Cedar", "Dale", "Elm", "Ash"]
    tab.reload()
    expect names_shown(tab) == ["Alder", "Ash", "Birch", "Cedar", "Dale", "Elm"]
  })
}

test "clearing several figures asks first, and clearing one doesn't" with scenarios, test_tabs {
  play(() => {
    (admin, id) = open_wards([0, 6, 7])
    tab = admin.open_tab("/counts/{id}")
    choose_figure(tab, 0)
    for key in ["ctrl+a", "delete"] { tab.press(key) }
    expect by_id(admin, id) == "0 6 7 - -" and tab.is_visible("Clear 3 figures?")
    tab.click("Cancel")
    expect by_id(admin, id) == "0 6 7 - -"
    expect tab.texts(css(".sheet [role=status]")) == ["Nothing was changed."]

    choose_figure(tab, 1)
    tab.press("delete")
    expect by_id(admin, id) == "0 - 7 - -"

    // Pasting blanks clears figures too.
    choose_figure(tab, 0)
    tab.paste(grid, each("\n8\n\n9", "Ward 3\t\nWard 1\t\nWard 2\t8\nWard 10\t9"))
    expect by_id(admin, id) == "0 - 7 - -" and tab.is_visible("Clear 2 figures?")
    tab.click("Clear them")
    expect by_id(admin, id) == "- 8 - 9 -"
  })
}

test "a full map's figures can be pasted, bare or by name, though few rows are drawn"
    with scenarios, test_tabs {
  set_time_limit(2m)
  play(() => {
    ((admin, id), numbers) =
      (open_wards([], names: wards_up_to(120)), List.filled_by(120, at => at + 1))
    tab = admin.open_tab("/counts/{id}")
    choose_figure(tab, 0)
    tab.paste(grid, numbers.map(number => "{number}").join("\n"))
    expect by_id(admin, id) == numbers.map(number => "{number}").join(" ")
    tab.paste(grid, numbers.reversed().map(number => "Ward {number}\t{number}0").join("\n"))
    expect by_id(admin, id) == numbers.map(number => "{number}0").join(" ")

    tab.paste(grid, numbers.map(number => "Zone {number}\t1").join("\n"))
    expect tab.has_text(css("body"), "“Zone 5” isn't on the map. And 115 more.")
  })
}

fn ward_at(name: Str) -> Int { wards.find_where(it => it == name) else panic("it's a ward") }

// What's typed or pasted bare is for the rows that the analyst saw when they began. A grid needs
// Chromium, which is slow to start, so this draws a few long sittings.
test "however figures are entered, each is saved for the neighborhood that it was meant for"
    with scenarios, test_tabs {
  set_time_limit(3m)
  var rng = random.new(each(1, 2, 3))
  play(() => {
    var meant: List<Int> = [0, 3, 17, 3, 40]
    (admin, id) = open_wards(meant)
    tab = admin.open_tab("/counts/{id}")
    for _ in 0..20 {
      if rng.below(3) == 0 {
        tab.click(["People", "People", "Neighborhood"][rng.below(3)])
      }

      (shown, top) = (names_shown(tab), rng.below(wards.size))
      figures = List.filled_by(1 + rng.below(wards.size - top), _ => rng.below(50))
      var names: List<Text> = copy shown[top..top + figures.size]
      choose_figure(tab, top)
      match rng.below(4) {
        0 => type_down(tab, figures)
        1 => tab.paste(grid, figures.map(people => "{people}").join("\n"))
        2 => {
          names = wards
          rng.shuffle(edit names)
          if rng.below(2) == 0 { tab.press("arrowleft") }
          rows = List.filled_by(figures.size, at => "{names[at].upper_ascii()}\t{figures[at]}")
          tab.paste(grid, rows.join("\n"))
        }
        else => {
          // A colleague enters them.
          for at, people in figures {
            ward = ward_at(names[at])
            enter(admin, id, [change(ward + 1, meant[ward], people)])
          }

          wait(15s)
        }
      }

      for at, people in figures { meant[ward_at(names[at])] = people }
      expect by_id(admin, id) == meant.map(people => "{people}").join(" ")
      expect tab.texts(css(".sheet tbody tr")) == shown.map(name => "{name} {meant[ward_at(name)]}")
    }
  })
}

// The page or the table may scroll as a cell is pressed, and bring another row under the pointer.
test "wherever the table lies in the window, what's typed goes to the cell that was clicked"
    with scenarios, test_tabs {
  set_time_limit(3m)
  (width, height) = each((1280, 800), (1280, 520), (390, 700))
  play(() => {
    (admin, id) = open_wards([], names: wards_up_to(30))
    tab = admin.open_tab("/counts/{id}")
    tab.resize(width, height)
    var meant = List.filled(30, Text("-"))
    for at, ward in [1, 12, 15, 3, 16, 9, 2] {
      // The grid loses the focus before some clicks, and others end the edit before them.
      if at % 3 == 0 { tab.click(css("h1")) }
      tab.click(css(".sheet tbody tr[aria-rowindex='{ward + 1}'] td:last-child"))
      tab.press("{at}")
      tab.click(css("tbody input"))
      expect tab.is_focused(css("tbody input"))
      meant[ward - 1] = "{at}"
    }

    tab.press("enter")
    expect by_id(admin, id) == meant.join(" ")
  })
}
