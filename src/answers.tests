import calls { Seen }
import test_tabs { css, open_tab }
import server/scenarios { TestClient, anonymous, becomes_true, kill, start }
import ../share/map { Tile }
import ./city
import ./main { play }
import ./helpers/accounts { joined }
import ./helpers/asking { ask_for, publish, releasing }
import ./helpers/desks { open_desk }
import ./helpers/entering { add_count, describe }
import ./helpers/maps { alder, birch, cedar, dale, draw_city, draw_map, elm, rename_to }

test "a visitor finds the released totals by neighborhood or by name" with scenarios, test_tabs {
  play(() => {
    ((admin, grants), tab) = (open_desk(), open_tab("/"))
    expect tab.is_visible("Nothing has been published here yet.")
    publish(admin, grants, [birch, alder], 44)
    publish(admin, grants, [alder, birch, cedar, dale, elm], 86)
    publish(admin, add_count(admin, "Tenants", [5, 5, 1200]), [cedar], 1200)
    expect becomes_true(15s, () => tab.texts(css(".total")) == ["1,200", "86", "44"])
    expect tab.texts(css(".with-map")) == ["Cedar", "The whole city", "Alder and Birch"]
    expect tab.count(css(".mini-map .chosen")) == 8

    tab.click(css(".tile", text: "Birch"))
    expect tab.texts(css(".total")) == ["86", "44"]
    tab.click("Show all")
    tab.type("Search", "elm")
    expect becomes_true(2s, () => tab.texts(css(".total")) == ["86"])
  })
}

test "an answer has its total, its map and a citation" with scenarios, test_tabs {
  play(() => {
    (admin, grants) = open_desk()
    publish(admin, grants, [elm, alder, cedar], 83)
    tab = open_tab("/answers/1")
    expect tab.is_visible("83 people")
      and tab.texts(css(".tile.chosen")) == ["Alder", "Cedar", "Elm"]
    tab.click("Copy citation")
    expect tab.copied()
      == "Grants: 83 people in Alder, Cedar and Elm. City open data office, release 1, March 1, 2027."

    tab.visit("/answers/2")
    expect tab.is_visible("There's no such release.")
  })
}

test "anyone can download the answers as a spreadsheet" with scenarios {
  play(() => {
    (admin, grants) = open_desk()
    publish(admin, grants, [birch, alder], 44)
    lines = anonymous().get("/answers.csv").body.replace("\"", "").lines()
    expect lines.size == 2 and lines[1] == "1,Grants,Alder; Birch,44,2027-03-01"
  })
}

test "the spreadsheet defuses a title that looks like a formula, and sorts names as text"
    with scenarios {
  play(() => {
    admin = draw_map(["Ward 1", "Ward 2", "Ward 10"])
    publish(admin, add_count(admin, "=Big", [40, 30, 20]), [1, 2, 3], 90)
    lines = anonymous().get("/answers.csv").body.replace("\"", "").lines()
    expect lines[1..] == ["1,'=Big,Ward 1; Ward 10; Ward 2,90,2027-03-01"]
  })
}

test "an answer keeps its wording when its neighborhood is split, and after a restart"
    with scenarios, test_tabs {
  play(() => {
    (admin, ann) = (draw_city(), joined("ann"))
    rename_to(admin, alder, "Downtown")
    grants = add_count(admin, "Grants", [44])
    describe(admin, grants, "Homeowners who were paid.")
    id = ask_for(ann, grants, [alder])
    _ = admin.send(releasing(ann, id, 44))

    rename_to(admin, alder, "Downtown East")
    describe(admin, grants, "Everyone who applied.")
    admin.send(Server.city.add(Tile { column: 0, row: 1 }, "Downtown West"))
    if each(false, true) {
      kill()
      start([])
    }

    expect open_tab("/").texts(css(".with-map")) == ["Downtown"]
    expect anonymous().get("/answers.csv").body.replace("\"", "").contains("1,Grants,Downtown,44,")
    expect ann.open_tab("/requests").texts(css(".with-map")) == ["Downtown"]
    expect ann.open_tab("/requests/{id}").texts(css("hgroup p")) == ["Downtown"]

    asking = ann.open_tab("/ask")
    asking.type("Count", "Grants")
    asking.click(css(".tile", text: "Downtown East"))
    expect asking.has_text(css(".alert"), "44 people in Downtown (now called Downtown East).")
    expect admin.open_tab("/desk/{id}").texts(css(".description")) == ["Homeowners who were paid."]

    tab = open_tab("/answers/1")
    expect tab.is_visible("in Downtown (now called Downtown East)")
    expect tab.is_visible("Homeowners who were paid.")
    tab.click("Copy citation")
    expect tab.copied()
      == "Grants: 44 people in Downtown. City open data office, release 1, March 1, 2027."
  })
}

// What can be done to the map or the count after a release. Fir is the one neighborhood that's
// outside its area.
type PlaceId = Int where 1 <= it <= 5
type NewName = aspen | yew

type Change =
  | rename(PlaceId, NewName)
  | move(PlaceId)
  | add(NewName)
  | remove_fir
  | describe(NewName)

type Changes = List<Change> where 1 <= it.size <= 4

fn make(admin: TestClient, count_id: Str, change: Change) {
  places = admin.send(Server.city.overview()).neighborhoods
  match change {
    :rename(id, name) => rename_to(admin, id, "{name.name} {id}")
    :move(id) => admin.send(Server.city.move_to(id, Tile { column: id, row: 1 }))
    :add(name) => admin.send(Server.city.add(Tile { column: Int(name), row: 2 }, name.name))
    :remove_fir => if places.first_where(it => it.id == 6) is some(fir) {
      admin.send(Server.city.remove(Seen.of(fir)))
    }
    :describe(words) => describe(admin, count_id, words.name)
  }
}

// All that's said of release 1, to a visitor, to its requester and to an analyst.
fn wording_everywhere(admin: TestClient, requester: TestClient, id: Str) -> List<List<Text>> {
  (answer, own) = (open_tab("/answers/1"), requester.open_tab("/requests/{id}"))
  review = admin.open_tab("/desk/{id}")
  [
    open_tab("/").texts(css("tbody tr")),
    anonymous().get("/answers.csv").body.lines().map(line => Text(line)),
    answer.texts(css("blockquote")) + answer.texts(css("p.muted")),
    answer.texts(css(".tile.chosen")).sorted(),
    requester.open_tab("/requests").texts(css(".with-map")),
    own.texts(css("hgroup"))
      + own.texts(css(".history p"))
      + own.texts(css(".tile.chosen")).sorted(),
    admin.open_tab("/desk?stage=closed&search=alder").texts(css(".with-map")),
    review.texts(css("hgroup")) + review.texts(css(".history p")),
  ]
}

test "whatever is edited afterwards, an answer reads the same wherever it's shown" (
  changes: Changes,
) with scenarios, test_tabs {
  set_time_limit(5m)
  play(() => {
    ((admin, grants), ann) = (open_desk(), joined("ann"))
    admin.send(Server.city.add(Tile { column: 5, row: 0 }, "Fir"))
    id = ask_for(ann, grants, [alder, birch, cedar, dale, elm])
    _ = admin.send(releasing(ann, id, 86))
    was = wording_everywhere(admin, ann, id)
    expect was.all(texts => not texts.is_empty())
    for change in changes {
      // as for a tile that's taken
      make(admin, grants, change) catch e { expect e.kind is :invalid }
    }

    expect wording_everywhere(admin, ann, id) == was
  })
}
