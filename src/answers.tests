import test_tabs { css, open_tab }
import server/scenarios { anonymous, becomes_true, kill, start }
import ../share/map { Tile }
import ./account { joined }
import ./city { alder, birch, cedar, dale, draw_city, elm, rename_to }
import ./counts { describe }
import ./decisions { publish, releasing }
import ./figures { add_count }
import ./main { play }
import ./requests { ask_for, open_desk }

test "a visitor finds the released totals by neighborhood or by name" with scenarios, test_tabs {
  play(() => {
    ((admin, grants), tab) = (open_desk(), open_tab("/"))
    expect tab.is_visible("Nothing has been published here yet.")
    publish(admin, grants, [birch, alder], 44)
    publish(admin, grants, [alder, birch, cedar, dale, elm], 86)
    publish(admin, add_count(admin, "Tenants", [5, 5, 1200]), [cedar], 1200)
    expect becomes_true(15s, () => tab.texts(css(".total")) == ["1,200", "86", "44"])
    expect tab.texts(css(".with-map")) == ["Cedar", "The whole city", "Alder and Birch"]
    expect tab.count(css(".mini-map .chosen")) == 8

    tab.click(css(".tile", text: "Birch"))
    expect tab.texts(css(".total")) == ["86", "44"]
    tab.click("Show all")
    tab.type("Search", "elm")
    expect becomes_true(2s, () => tab.texts(css(".total")) == ["86"])
  })
}

test "an answer has its total, its map and a citation" with scenarios, test_tabs {
  play(() => {
    (admin, grants) = open_desk()
    publish(admin, grants, [elm, alder, cedar], 83)
    tab = open_tab("/answers/1")
    expect tab.is_visible("83 people")
      and tab.texts(css(".tile.chosen")) == ["Alder", "Cedar", "Elm"]
    tab.click("Copy citation")
    expect tab.copied()
      == "Grants: 83 people in Alder, Cedar and Elm. City open data office, release 1, March 1, 2027."

    tab.visit("/answers/2")
    expect tab.is_visible("There's no such release.")
  })
}

test "anyone can download the answers as a spreadsheet" with scenarios {
  play(() => {
    (admin, grants) = open_desk()
    publish(admin, grants, [birch, alder], 44)
    lines = anonymous().get("/answers.csv").body.replace("\"", "").lines()
    expect lines.size == 2 and lines[1] == "1,Grants,Alder; Birch,44,2027-03-01"
  })
}

test "an answer keeps its wording when its neighborhood is split, and after a restart"
    with scenarios, test_tabs {
  play(() => {
    (admin, ann) = (draw_city(), joined("ann"))
    rename_to(admin, alder, "Downtown")
    grants = add_count(admin, "Grants", [44])
    describe(admin, grants, "Homeowners who were paid.")
    id = ask_for(ann, grants, [alder])
    _ = admin.send(releasing(ann, id, 44))

    rename_to(admin, alder, "Downtown East")
    describe(admin, grants, "Everyone who applied.")
    admin.send(Server.city.add(Tile { column: 0, row: 1 }, "Downtown West"))
    if each(false, true) {
      kill()
      start([])
    }

    expect open_tab("/").texts(css(".with-map")) == ["Downtown"]
    expect anonymous().get("/answers.csv").body.replace("\"", "").contains("1,Grants,Downtown,44,")
    expect ann.open_tab("/requests").texts(css(".with-map")) == ["Downtown"]
    expect ann.open_tab("/requests/{id}").texts(css("hgroup p")) == ["Downtown"]

    tab = open_tab("/answers/1")
    expect tab.is_visible("in Downtown (now called Downtown East)")
    expect tab.is_visible("Homeowners who were paid.")
    tab.click("Copy citation")
    expect tab.copied()
      == "Grants: 44 people in Downtown. City open data office, release 1, March 1, 2027."
  })
}
