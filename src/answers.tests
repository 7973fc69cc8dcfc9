import test_tabs { css, open_tab }
import server/scenarios { anonymous, becomes_true }
import ./city { alder, birch, cedar, dale, elm }
import ./decisions { publish }
import ./figures { add_count }
import ./main { play }
import ./requests { open_desk }

test "a visitor finds the released totals by neighborhood or by name" with scenarios, test_tabs {
  play(() => {
    ((admin, grants), tab) = (open_desk(), open_tab("/"))
    expect tab.is_visible("Nothing has been published here yet.")
    publish(admin, grants, [birch, alder], 44)
    publish(admin, grants, [alder, birch, cedar, dale, elm], 86)
    publish(admin, add_count(admin, "Tenants", [5, 5, 1200]), [cedar], 1200)
    expect becomes_true(15s, () => tab.texts(css(".total")) == ["1,200", "86", "44"])
    expect tab.texts(css(".with-map")) == ["Cedar", "The whole city", "Alder and Birch"]
    expect tab.count(css(".mini-map .chosen")) == 8

    tab.click(css(".tile", text: "Birch"))
    expect tab.texts(css(".total")) == ["86", "44"]
    tab.click("Show all")
    tab.type("Search", "elm")
    expect becomes_true(2s, () => tab.texts(css(".total")) == ["86"])
  })
}

test "an answer has its total, its map and a citation" with scenarios, test_tabs {
  play(() => {
    (admin, grants) = open_desk()
    publish(admin, grants, [elm, alder, cedar], 83)
    tab = open_tab("/answers/1")
    expect tab.is_visible("83 people")
      and tab.texts(css(".tile.chosen")) == ["Alder", "Cedar", "Elm"]
    tab.click("Copy citation")
    expect tab.copied()
      == "Grants: 83 people in Alder, Cedar and Elm. City open data office, release 1, March 1, 2027."

    tab.visit("/answers/2")
    expect tab.is_visible("There's no such release.")
  })
}

test "anyone can download the answers as a spreadsheet" with scenarios {
  play(() => {
    (admin, grants) = open_desk()
    publish(admin, grants, [birch, alder], 44)
    lines = anonymous().get("/answers.csv").body.replace("\"", "").lines()
    expect lines.size == 2 and lines[1] == "1,Grants,Alder; Birch,44,2027-03-01"
  })
}
