// What the line under a count's table says of each edit.
import test_tabs { BrowserTab, css }
import server/scenarios { TestClient, wait }
import ./breakdowns { open_linked_desk }
import ./city { alder }
import ./figures { change, choose_figure, grid }
import ./main { play }

const nothing_changed = "Nothing was changed."
const birch_refused = "Nothing was saved. In Birch"

// Grants has 41 in Alder and 3 in Birch, and its part has 20 and 1. Returns the admin, the part's
// id and its page.
fn open_part() -> (TestClient, Text, BrowserTab) {
  (admin, _, id) = open_linked_desk([41, 3], [20, 1])
  tab = admin.open_tab("/counts/{id}")
  choose_figure(tab, 0)
  (admin, id, tab)
}

fn line(tab: BrowserTab) -> Text { tab.texts(css(".sheet [role=status]")).join("") }
fn notices(tab: BrowserTab) -> Text { tab.texts(css("#notices")).join("") }

// Alder's figure and Birch's, as in "20 1".
fn shown(tab: BrowserTab) -> Text { tab.texts(css(".sheet tbody td:last-child"))[..2].join(" ") }

test "a paste that's refused isn't reported as a change" with scenarios, test_tabs {
  play(() => {
    (_, _, tab) = open_part()
    tab.paste(grid, each("Alder\t21\nBirch\t4", "21\n4"))
    expect notices(tab).contains(birch_refused) and shown(tab) == "20 1"
    expect line(tab) == nothing_changed
    tab.click("Dismiss")
    expect notices(tab) == "" and line(tab) == nothing_changed
    tab.paste(grid, "Alder\t21\nBirch\t2")
    expect shown(tab) == "21 2" and line(tab) == "Changed 2 figures."
  })
}

test "a paste shows at once, but isn't reported until its reply" with scenarios, test_tabs {
  play(() => {
    (admin, id, tab) = open_part()
    tab.set_network(:late_request(5s))
    tab.paste(grid, "Alder\t21\nBirch\t2")
    expect shown(tab) == "21 2" and line(tab) == ""
    admin.send(Server.figures.enter(id, [change(alder, 20, 14)]))
    wait(30s)
    expect shown(tab) == "14 1" and line(tab) == nothing_changed
  })
}

test "clearing that a colleague overtakes isn't reported as a change" with scenarios, test_tabs {
  play(() => {
    (admin, id, tab) = open_part()
    for key in ["ctrl+a", "delete"] { tab.press(key) }
    expect line(tab) == ""
    admin.send(Server.figures.enter(id, [change(alder, 20, 14)]))
    tab.click("Clear them")
    expect shown(tab) == "14 1" and line(tab) == nothing_changed
  })
}

test "a paste is never reported as a change while the server can't be reached"
    with scenarios, test_tabs {
  play(() => {
    (_, _, tab) = open_part()
    tab.set_network(:offline)
    tab.paste(grid, "21\n2")
    for _ in 0..20 {
      expect line(tab) == "" or line(tab) == nothing_changed
      wait(3s)
    }

    tab.set_network(:ok)
    wait(30s)
    expect shown(tab) == "20 1" and line(tab) == nothing_changed
  })
}

test "a paste whose first reply is lost is reported once the second comes"
    with scenarios, test_tabs {
  play(() => {
    (_, _, tab) = open_part()
    tab.set_network(:lost_reply(1))
    tab.paste(grid, "21\n2")
    expect line(tab) == ""
    wait(30s)
    expect shown(tab) == "21 2" and line(tab) == "Changed 2 cells"
  })
}

test "if the server can't say what became of a paste, nor does the line" with scenarios, test_tabs {
  play(() => {
    (_, _, tab) = open_part()
    tab.set_network(each(:lost_reply(1000), :lost_request(1000)))
    tab.paste(grid, "21\n2")
    wait(1m)
    expect notices(tab).contains("may or may not have been saved") and line(tab) == ""
  })
}

test "a late refusal is shown, but the line is about the latest edit" with scenarios, test_tabs {
  play(() => {
    (_, _, tab) = open_part()
    tab.set_network(:late_request(5s))
    tab.paste(grid, "Birch\t4")
    tab.paste(grid, "Alder\t21")
    expect shown(tab) == "21 4"
    wait(30s)
    expect notices(tab).contains(birch_refused) and shown(tab) == "21 1"
    expect line(tab) == "Changed 1 figure."
  })
}

test "a paste that only takes back a refused one isn't reported as a change"
    with scenarios, test_tabs {
  play(() => {
    (_, _, tab) = open_part()
    tab.set_network(:late_request(5s))
    tab.paste(grid, "Alder\t21\nBirch\t4")
    tab.paste(grid, "Birch\t1")
    wait(30s)
    expect shown(tab) == "20 1" and line(tab) == "Changed 0 figures."
  })
}
