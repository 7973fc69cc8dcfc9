// What the line under a count's table says of each edit.
import random
import test_tabs { BrowserTab, css }
import server/scenarios { TestClient, becomes_true, wait }
import ./disclosure { People }
import ./main { play }
import ./helpers/asking { publish }
import ./helpers/desks { open_busy_desk, open_linked_desk }
import ./helpers/entering { change, enter, saved_figures }
import ./helpers/grids { choose_figure, grid, type_down }
import ./helpers/maps { alder }

const nothing_changed = "Nothing was changed."
const birch_refused = "Nothing was saved. In Birch"

// Grants has 41 in Alder and 3 in Birch, and its part has 20 and 1. Returns the admin, the part's
// id and its page.
fn open_part() -> (TestClient, Text, BrowserTab) {
  (admin, _, id) = open_linked_desk([41, 3], [20, 1])
  tab = admin.open_tab("/counts/{id}")
  choose_figure(tab, 0)
  (admin, id, tab)
}

fn line(tab: BrowserTab) -> Text { tab.texts(css(".sheet [role=status]")).join("") }
fn notices(tab: BrowserTab) -> Text { tab.texts(css("#notices")).join("") }

// Alder's figure and Birch's, as in "20 1".
fn shown(tab: BrowserTab) -> Text { tab.texts(css(".sheet tbody td:last-child"))[..2].join(" ") }

test "a paste that's refused isn't reported as a change" with scenarios, test_tabs {
  play(() => {
    (_, _, tab) = open_part()
    tab.paste(grid, each("Alder\t21\nBirch\t4", "21\n4"))
    expect notices(tab).contains(birch_refused) and shown(tab) == "20 1"
    expect line(tab) == nothing_changed
    tab.click("Dismiss")
    expect notices(tab) == "" and line(tab) == nothing_changed
    tab.paste(grid, "Alder\t21\nBirch\t2")
    expect shown(tab) == "21 2" and line(tab) == "Changed 2 figures."
  })
}

test "a paste shows at once, but isn't reported until its reply" with scenarios, test_tabs {
  play(() => {
    (admin, id, tab) = open_part()
    tab.set_network(:late_request(5s))
    tab.paste(grid, "Alder\t21\nBirch\t2")
    expect shown(tab) == "21 2" and line(tab) == ""
    enter(admin, id, [change(alder, 20, 14)])
    wait(30s)
    expect shown(tab) == "14 1" and line(tab) == nothing_changed
  })
}

test "clearing that a colleague overtakes isn't reported as a change" with scenarios, test_tabs {
  play(() => {
    (admin, id, tab) = open_part()
    for key in ["ctrl+a", "delete"] { tab.press(key) }
    expect line(tab) == ""
    enter(admin, id, [change(alder, 20, 14)])
    tab.click("Clear them")
    expect shown(tab) == "14 1" and line(tab) == nothing_changed
  })
}

test "a paste is never reported as a change while the server can't be reached"
    with scenarios, test_tabs {
  play(() => {
    (_, _, tab) = open_part()
    tab.set_network(:offline)
    tab.paste(grid, "21\n2")
    for _ in 0..20 {
      expect line(tab) == "" or line(tab) == nothing_changed
      wait(3s)
    }

    tab.set_network(:ok)
    wait(30s)
    expect shown(tab) == "20 1" and line(tab) == nothing_changed
  })
}

test "a paste whose first reply is lost is reported once the second comes"
    with scenarios, test_tabs {
  play(() => {
    (_, _, tab) = open_part()
    tab.set_network(:lost_reply(1))
    tab.paste(grid, "21\n2")
    expect line(tab) == ""
    wait(30s)
    expect shown(tab) == "21 2" and line(tab) == "Changed 2 cells"
  })
}

test "if the server can't say what became of a paste, nor does the line" with scenarios, test_tabs {
  play(() => {
    (_, _, tab) = open_part()
    tab.set_network(each(:lost_reply(1000), :lost_request(1000)))
    tab.paste(grid, "21\n2")
    wait(1m)
    expect notices(tab).contains("may or may not have been saved") and line(tab) == ""
  })
}

test "a late refusal is shown, but the line is about the latest edit" with scenarios, test_tabs {
  play(() => {
    (_, _, tab) = open_part()
    tab.set_network(:late_request(5s))
    tab.paste(grid, "Birch\t4")
    tab.paste(grid, "Alder\t21")
    expect shown(tab) == "21 4"
    wait(30s)
    expect notices(tab).contains(birch_refused) and shown(tab) == "21 1"
    expect line(tab) == "Changed 1 figure."
  })
}

test "a paste that only takes back a refused one isn't reported as a change"
    with scenarios, test_tabs {
  play(() => {
    (_, _, tab) = open_part()
    tab.set_network(:late_request(5s))
    tab.paste(grid, "Alder\t21\nBirch\t4")
    tab.paste(grid, "Birch\t1")
    wait(30s)
    expect shown(tab) == "20 1" and line(tab) == "Changed 0 figures."
  })
}

test "a copy doesn't keep an edit's outcome off the line" with scenarios, test_tabs {
  (pasted, outcome) = each(("21\n2", "Changed 2 cells"), ("21\n4", nothing_changed))
  play(() => {
    (_, _, tab) = open_part()
    tab.set_network(:late_reply(5s))
    tab.paste(grid, pasted)
    tab.press("ctrl+c")
    expect line(tab) == "Copied 1 cell"
    wait(30s)
    expect line(tab) == outcome
  })
}

test "the line still says what was skipped, and a typed figure's refusal"
    with scenarios, test_tabs {
  play(() => {
    (admin, id, tab) = open_part()
    publish(admin, id, [alder], 20)
    expect becomes_true(15s, () => tab.count(css(".locked")) == 1)
    tab.paste(grid, "21\n2")
    expect line(tab) == "Changed 1 cell. 1 cell can't be edited."
    choose_figure(tab, 1)
    type_down(tab, [4])
    expect notices(tab).contains(birch_refused) and line(tab) == nothing_changed
  })
}

test "a paste's reply doesn't interrupt the figure that's being typed" with scenarios, test_tabs {
  play(() => {
    (admin, grants, _) = open_busy_desk()
    tab = admin.open_tab("/counts/{grants}")
    choose_figure(tab, 0)
    tab.set_network(:late_reply(5s))
    tab.paste(grid, "Alder\t42")
    tab.press("4")
    wait(15s)
    expect line(tab) == "Changed 1 figure."
    type_down(tab, [3])
    wait(15s)
    expect saved_figures(admin, grants)[0] == 43 and line(tab) == ""
  })
}

test "a refusal is still shown if the analyst has left the table" with scenarios, test_tabs {
  play(() => {
    (admin, _, id) = open_linked_desk([41, 3, 25, 60], [20, 1])
    tab = admin.open_tab("/counts/{id}")
    choose_figure(tab, 0)
    tab.set_network(:late_request(5s), only: "/_calls/figures/enter")
    tab.paste(grid, "Birch\t4")
    tab.click("Counts")
    expect tab.address() == "/counts" and notices(tab) == ""
    wait(15s)
    expect notices(tab).contains(birch_refused)
    expect saved_figures(admin, id)[..2] == [some(20), some(1)]
  })
}

// ## Drawn sittings

// Alder's figure and Birch's.
type Pair = List<People?>

// `was` and `now` are the table before and after it. `noun` is what the line counts once it's
// saved, if it reports that. `at_once` is how the line begins if the page doesn't send it.
data Made { was: Pair, now: Pair, noun: Text? = none, at_once: Text? = none }

// Makes an edit of any kind. Birch can't have 4 or 5, and there are so few figures to draw that
// edits often repeat one another, or take one another back.
fn make_edit(tab: BrowserTab, edit rng: random.Rng, was: Pair) -> Made {
  (first, second, row) = (20 + rng.below(2), 2 + rng.below(4), rng.below(2))
  (both, people) = ([some(People(first)), some(People(second))], [first, second][row])
  var made = Made { was, now: was }
  kind = rng.below(8)
  choose_figure(tab, if kind is 0 | 1 { row } else { 0 })
  match kind {
    0 => {
      type_down(tab, [people])
      made.now[row] = People(people)
    }
    1 => {
      tab.press("delete")
      (made.now[row], made.noun) = (none, "cell")
    }
    2 | 3 => {
      tab.paste(grid, "{first}\n{second}")
      (made.now, made.noun) = (both, "cell")
    }
    4 | 5 => {
      tab.paste(grid, "Birch\t{second}\nAlder\t{first}")
      (made.now, made.noun) = (both, "figure")
    }
    6 => {
      tab.paste(grid, ["many", "Fir\t1"][row])
      made.at_once = nothing_changed
    }
    else => {
      for key in ["x", "enter", "escape"] { tab.press(key) }
      made.at_once = ""
    }
  }

  made
}

// Returns how many figures it changes, or none if it's refused.
fn save_plainly(edit saved: Pair, made: Made) -> Int? {
  var after = saved
  for row in 0..2 {
    if made.now[row] == made.was[row] { continue }
    if saved[row] != made.was[row] and saved[row] != made.now[row] { return none }
    after[row] = made.now[row]
  }

  if (after[1] else 0) > 3 { return none }
  changed = [0, 1].count(row => after[row] != saved[row])
  saved = after
  changed
}

fn is_waiting(edits: [Made]) -> Bool { edits.last() is some(latest) and latest.now != latest.was }

fn reports_a_change(tab: BrowserTab) -> Bool {
  line(tab).contains("Changed") and not line(tab).contains("Changed 0")
}

// A grid needs Chromium, which is slow to start, so this draws a few long sittings. In each round,
// up to three edits are made before the first is answered.
test "however edits and replies are mixed, the line says what became of the latest edit"
    with scenarios, test_tabs {
  set_time_limit(5m)
  var rng = random.new(each(1, 2, 3, 4))
  play(() => {
    (admin, id, tab) = open_part()
    var saved: Pair = [20, 1]
    for _ in 0..15 {
      tab.set_network(
        if rng.below(2) == 0 { :late_request(5s) } else { :lost_request(1) },
        optional: true,
      )
      var edits = List<Made>()
      for _ in 0..1 + rng.below(3) {
        made = make_edit(tab, edit rng, edits.last()?.now else saved)
        expect shown(tab) == made.now.map(it => it.map(people => "{people}") else "").join(" ")
        expect not reports_a_change(tab)

        // Typing what a cell already has empties the line, but isn't an edit. So a reply that's
        // still to come is reported.
        is_retyped = made.now == made.was and made.noun is none and made.at_once is none
        if not (is_retyped and is_waiting(edits)) { edits.push(made) }
      }

      // Copying isn't one either.
      is_copied = is_waiting(edits) and rng.below(3) == 0
      if is_copied { tab.press("ctrl+c") }
      if rng.below(3) == 0 {
        theirs = People(20 + rng.below(3))
        enter(admin, id, [change(alder, saved[0], theirs)])
        saved[0] = theirs
      }

      var changed: Int? = none
      for made in edits { changed = save_plainly(edit saved, made) }
      wait(15s)
      tab.set_network(:ok)
      expect saved_figures(admin, id)[..2] == saved
      latest = edits[edits.size - 1]
      if latest.at_once is some(start) {
        expect line(tab).starts_with(start) and not reports_a_change(tab)
      } else if changed is some(number) {
        report = latest.noun.map(noun => "Changed {number.with_noun(noun, "{noun}s")}")
        expect line(tab).replace(".", "")
          == (report else if is_copied { "Copied 1 cell" } else { "" })
      } else {
        expect line(tab) == nothing_changed
      }
    }
  })
}
