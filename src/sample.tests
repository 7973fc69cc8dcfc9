import test_tabs { css, open_tab }
import server/scenarios { wait }
import ./city
import ./main { play }
import ./helpers/accounts { invited, sign_in_by_form, signed_in }
import ./helpers/maps { draw_city }

test "the sample city has a request for each thing that the desk flags" with scenarios, test_tabs {
  play(() => {
    tab = signed_in("admin").open_tab("/city")
    tab.click("Load a sample city")
    tab.click("Load it")
    expect tab.texts(css("tbody .badge")) == [
      "Blocked: too close to a release",
      "Blocked: too few",
      "Safe to release",
      "Allowed, with a caution",
    ]
    expect tab.texts(css(".with-map")).last() == "Foundry, Old Mill, Railyard and 3 more"
    tab.click("Answers")
    expect tab.texts(css(".total")) == ["151", "358", "128", "543", "6,678"]
  })
}

test "README.md's example goes from a blocked request to a published answer"
    with scenarios, test_tabs {
  play(() => {
    tab = open_tab("/")
    tab.click("Sign in or join")
    sign_in_by_form(tab, "admin", "a-password")
    for target in ["City", "Load a sample city", "Load it"] { tab.click(target) }
    tab.click(css("tbody tr:first-child .row-link"))
    expect tab.is_visible("131 people") and tab.is_visible("Blocked: too close to a release")
    expect tab.has_text(css(".check.failed"), "Subtracting reveals 3 people in Old Mill.")
    expect tab.texts(css(".sum > *")) == ["This total", "131", "Release 3", "− 128", "Leaves", "3"]

    expect tab.texts(css(".suggestion"))[0] == "Add Downtown Safe to release 143 people"
    tab.click(css(".suggestion b", text: "Add Downtown"))
    tab.click("Offer this area")

    tab.click(css("nav a[href='/requests']"))
    tab.click(css(".cards > a", showing: "Wider area offered"))
    tab.click("Accept the wider area")

    tab.click(css("nav a[href='/desk']"))
    tab.click(css("tbody tr:first-child .row-link"))
    expect tab.texts(css(".decision .badge")) == ["Safe to release"]
    for target in ["Release the total", "Publish it", "Published as release 6"] {
      tab.click(target)
    }

    answer = open_tab("/answers/6", browser: "a visitor's")
    expect answer.is_visible("143 people")
      and answer.is_visible("in Downtown, Foundry, Old Mill and Westfield")
  })
}

test "a visitor finds the sample's total for the whole city by that name"
    with scenarios, test_tabs {
  play(() => {
    signed_in("admin").send(Server.sample.load())
    tab = open_tab("/")
    for words in ["whole city", "The whole city", "senior whole city", "airport"] {
      tab.type("Search", words)
      wait(2s)
      expect tab.texts(css(".total")) == ["6,678"]
    }

    tab.type("Search", "rent whole city")
    wait(2s)
    expect tab.texts(css(".total")) == []
  })
}

test "the sample isn't mixed into a real city" with scenarios {
  play(() => {
    expect draw_city().send(Server.sample.load()) fails e and e.message.contains("empty desk")
  })
}

test "only an admin can load the sample" with scenarios {
  play(() => {
    (user, _) = invited("ann", each(:requester, :analyst))
    expect user.send(Server.sample.load()) fails e and e.kind is :forbidden
  })
}

test "a neighborhood that's in a published total stays on the map" with scenarios {
  play(() => {
    admin = signed_in("admin")
    admin.send(Server.sample.load())
    airport = copy admin.send(Server.city.overview()).neighborhoods[0]
    expect admin.send(Server.city.remove(calls.Seen.of(airport))) fails e
      and e.message.contains("has to stay")
  })
}
