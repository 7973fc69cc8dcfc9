// The search among the published answers, and the desk's.
import calls { Seen }
import test_tabs { BrowserTab, css, open_tab }
import server/scenarios { wait }
import ../share/map { Neighborhood, Tile }
import ./city
import ./main { play }
import ./requests
import ./helpers/accounts { signed_in }
import ./helpers/asking { ask_for, publish, standing_of }
import ./helpers/desks { open_desk }
import ./helpers/entering { add_count }
import ./helpers/maps { alder, birch, cedar, dale, elm }

// The title of each row that's found.
fn search(tab: BrowserTab, words: Str) -> List<Text> {
  tab.type("Search", words)
  wait(2s)
  tab.texts(css(".row-link"))
}

test "a total for the whole city is still that when the map grows, and a waiting request isn't"
    with scenarios, test_tabs {
  play(() => {
    ((admin, grants), all) = (open_desk(), [alder, birch, cedar, dale, elm])
    publish(admin, grants, all, 86)
    _ = ask_for(admin, add_count(admin, "Loans", []), all)
    expect search(admin.open_tab("/desk?stage=closed"), "whole city") == ["Grants"]
    expect search(admin.open_tab("/desk"), "whole city") == ["Loans"]

    admin.send(Server.city.add(Tile { column: 0, row: 1 }, "Fir"))
    expect search(admin.open_tab("/desk?stage=closed"), "whole city") == ["Grants"]
    expect search(open_tab("/"), "whole city") == ["Grants"]
    expect search(admin.open_tab("/desk"), "whole city") == []
  })
}

// The area is the first `size` wards, and the map may have one more, at the release and today.
test "on any map, a total is found by each name of its area, and is only the whole city if it's that"
    with scenarios, test_tabs {
  set_time_limit(3m)
  (size, had_more, has_more) = (each(1, 4, 5), each(false, true), each(false, true))
  play(() => {
    (admin, ids) = (signed_in("admin"), List.filled_by(size, at => at + 1))
    for id in ids {
      admin.send(Server.city.add(Tile { column: id, row: 0 }, "Ward{id}"))
    }

    spare = Tile { column: 0, row: 0 }
    if had_more { admin.send(Server.city.add(spare, "Spare")) }
    publish(admin, add_count(admin, "Grants", ids.map(_ => 10)), ids, 10 * size)
    _ = ask_for(admin, add_count(admin, "Loans", []), ids)
    dropped = ask_for(admin, add_count(admin, "Passes", []), ids)
    admin.send(Server.requests.withdraw(Seen.of(standing_of(admin, dropped))))
    if has_more and not had_more { admin.send(Server.city.add(spare, "Spare")) }
    if had_more and not has_more {
      admin.send(Server.city.remove(Seen.of(Neighborhood {
        id: size + 1,
        name: "Spare",
        tile: spare,
      })))
    }

    // Each row's title, and whether it's for the whole city.
    screens: List<(BrowserTab, List<(Text, Bool)>)> = [
      (open_tab("/"), [("Grants", not had_more)]),
      (admin.open_tab("/desk"), [("Loans", not has_more)]),
      (admin.open_tab("/desk?stage=closed"), [("Passes", not has_more), ("Grants", not had_more)]),
    ]

    for (tab, rows) in screens {
      listed = tab.texts(css(".with-map"))
      for at, (title, _) in rows {
        if listed[at] == "The whole city" { expect search(tab, listed[at]).has(title) }
        expect search(tab, "ward{size} {title}") == [title]
      }

      whole = rows.filter(row => row.1).map(row => row.0)
      expect search(tab, "the whole city") == whole and search(tab, "CITY ward1 whole") == whole
      expect search(tab, "whole city spare") == []
    }
  })
}
