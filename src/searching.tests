// The search among the published answers, and the desk's.
import test_tabs { BrowserTab, css, open_tab }
import server/scenarios { wait }
import ../share/map { Tile }
import ./city { alder, birch, cedar, dale, elm }
import ./decisions { publish }
import ./figures { add_count }
import ./main { play }
import ./requests { ask_for, open_desk }

// The title of each row that's found.
fn search(tab: BrowserTab, words: Str) -> List<Text> {
  tab.type("Search", words)
  wait(2s)
  tab.texts(css(".row-link"))
}

test "a total for the whole city is still that when the map grows, and a waiting request isn't"
    with scenarios, test_tabs {
  play(() => {
    ((admin, grants), all) = (open_desk(), [alder, birch, cedar, dale, elm])
    publish(admin, grants, all, 86)
    _ = ask_for(admin, add_count(admin, "Loans", []), all)
    expect search(admin.open_tab("/desk?stage=closed"), "whole city") == ["Grants"]
    expect search(admin.open_tab("/desk"), "whole city") == ["Loans"]

    admin.send(Server.city.add(Tile { column: 0, row: 1 }, "Fir"))
    expect search(admin.open_tab("/desk?stage=closed"), "whole city") == ["Grants"]
    expect search(open_tab("/"), "whole city") == ["Grants"]
    expect search(admin.open_tab("/desk"), "whole city") == []
  })
}
