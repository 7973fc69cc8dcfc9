import test_tabs { css, open_tab }
import server/scenarios { anonymous }
import ./main { play }
import ./helpers/accounts { signed_in }
import ./helpers/maps { alder, draw_city, elm, rename_to }

test "two neighborhoods can't share a tile or a name" with scenarios {
  play(() => {
    admin = draw_city()
    expect admin.send(Server.city.add(Tile { column: 1, row: 0 }, "Fir")) fails e
      and e.message == "Birch is already on that tile."
    expect admin.send(Server.city.move_to(elm, Tile { column: 0, row: 0 })) fails e
      and e.message == "Alder is already on that tile."
    expect admin.send(Server.city.rename(elm, Edit.of("Elm", " CEDAR"))) fails e
      and e.message == "Cedar is already on the map."
  })
}

test "a stray space doesn't make another name" with scenarios {
  play(() => {
    admin = draw_city()
    rename_to(admin, alder, "Ward 1")
    expect admin.send(Server.city.add(Tile { column: 0, row: 1 }, "Ward  1")) fails e
      and e.message == "Ward 1 is already on the map."
  })
}

test "a removed neighborhood's id isn't given to another" with scenarios {
  play(() => {
    admin = draw_city()
    last = copy anonymous().send(Server.city.overview()).neighborhoods[4]
    admin.send(Server.city.remove(Seen.of(last)))
    admin.send(Server.city.add(last.tile, "Fir"))
    expect admin.send(Server.city.overview()).neighborhoods.map(it => it.id) == [1, 2, 3, 4, 6]
  })
}

test "a visitor sees the map" with scenarios, test_tabs {
  play(() => {
    _ = draw_city()
    expect open_tab("/").texts(css(".tile")) == ["Alder", "Birch", "Cedar", "Dale", "Elm"]
  })
}

test "an admin adds, renames, moves and removes a neighborhood" with scenarios, test_tabs {
  play(() => {
    admin = signed_in("admin")
    tab = admin.open_tab("/city")
    tab.click("Row 6, tile 7")
    tab.type("Name", "Harbour")
    tab.click("Add")
    expect tab.is_visible("1 neighborhood") and tab.count(css(".tile.vacant")) == 6

    tab.click("Harbour")
    tab.type("Name", "Harbor")
    tab.click("Rename")
    tab.click("Harbor")
    tab.click("Move")
    tab.click("Row 6, tile 8")
    expect admin.send(Server.city.overview()).neighborhoods
      == [Neighborhood { id: 1, name: "Harbor", tile: Tile { column: 7, row: 5 } }]

    tab.click("Harbor")
    tab.click("Remove")
    tab.click("Remove it")
    expect tab.is_visible("0 neighborhoods")
  })
}

test "an admin sets the minimum, but not so low that it protects nobody" with scenarios, test_tabs {
  play(() => {
    tab = signed_in("admin").open_tab("/city")
    tab.type("Fewest people in a total or a difference", "1")
    tab.click("Save the minimum")
    expect tab.is_visible("Choose a minimum from 2 to 1,000.")
    tab.type("Fewest people in a total or a difference", "15")
    tab.click("Save the minimum")
    expect anonymous().send(Server.city.overview()).minimum == 15
  })
}
