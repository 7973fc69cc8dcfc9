import test_tabs { css }
import server/scenarios { TestClient, anonymous, checkpoint, wait }
import ../share/map { Tile }
import ./city
import ./figures
import ./main { play }
import ./people
import ./reset
import ./roles { Role }
import ./helpers/accounts { id_of, invited, mailed_code, signed_in }
import ./helpers/desks { open_desk }
import ./helpers/entering { saved_figures }

test "an admin invites someone as an analyst, demotes them, and disables them"
    with scenarios, test_tabs {
  play(() => {
    (office, since) = (signed_in("admin").open_tab("/account"), checkpoint())
    office.click("People")
    office.type("Their name", "ann")
    office.type("Their email", "ann@example.com")
    office.type("Their role", "analyst")
    office.click("Invite")
    anonymous().send(Server.reset.set_password(mailed_code("ann", since), "a-password"))

    ann = signed_in("ann")
    expect ann.send(Server.people.list()).size == 2
    office.click("Make ann@example.com requester")
    expect ann.send(Server.people.list()) fails e and e.kind is :forbidden
    office.click("Disable ann@example.com")
    expect ann.send(Server.people.list()) fails e and e.kind is :signed_out
  })
}

test "staff can't give a role, or change their equals or an admin" with scenarios {
  play(() => {
    ((ann, _), _) = (invited("ann", :analyst), invited("bo", :analyst))
    inviting = Server.people.invite("cy", "cy@example.com", :analyst)
    expect ann.send(inviting) fails e and e.kind is :forbidden
    for person in ann.send(Server.people.list()) {
      expect ann.send(Server.people.set_disabled(person.id, true)) fails e and e.kind is :forbidden
    }
  })
}

test "an analyst is refused the map and the roles, each in its own words" with scenarios {
  play(() => {
    ((ann, _), (_, bo_id)) = (invited("ann", :analyst), invited("bo"))
    expect ann.send(Server.city.add(Tile { column: 0, row: 0 }, "Alder")) fails e
      and e.message == "Only an admin can do that."
    for giving in [
      Server.people.set_role(bo_id, :analyst),
      Server.people.lower_role(bo_id, :requester),
      Server.people.invite("cy", "cy@example.com", :analyst),
    ] {
      expect ann.send(giving) fails e and e.message == "You aren't allowed to do that."
    }
  })
}

test "one press of Enable lets a disabled analyst read the figures again"
    with scenarios, test_tabs {
  play(() => {
    ((admin, grants), (ann, _)) = (open_desk(), invited("ann", :analyst))
    tab = admin.open_tab("/people")
    tab.click("Disable ann@example.com")
    expect saved_figures(ann, grants) fails e and e.kind is :signed_out
    tab.click("Enable ann@example.com")
    expect not tab.is_visible(css("dialog"))
    expect saved_figures(signed_in("ann"), grants)[..2] == [some(41), some(3)]
  })
}

test "an admin can disable another, even the first, but not themselves" with scenarios {
  play(() => {
    ((ann, ann_id), first) = (invited("ann", :admin), signed_in("admin"))
    ann.send(Server.people.set_disabled(id_of(ann, "admin"), true))
    expect first.send(Server.people.list()) fails e and e.kind is :signed_out
    expect ann.send(Server.people.set_disabled(ann_id, true)) fails e and e.kind is :forbidden
  })
}

test "raising a role asks first, and says who will see every figure" with scenarios, test_tabs {
  role = each(Role.analyst, Role.admin)
  play(() => {
    (ann, _) = invited("ann")
    tab = signed_in("admin").open_tab("/people")
    tab.click("Make ann@example.com {role.name}")
    expect ann.send(Server.figures.progress()) fails e and e.kind is :forbidden
    expect tab.has_text(css("dialog"), "Make ann (ann@example.com) an {role.name}?")
      and tab.has_text(css("dialog"), "They'll see every figure")
    tab.click("Cancel")
    expect ann.send(Server.figures.progress()) fails e and e.kind is :forbidden
    tab.click("Make ann@example.com {role.name}")
    tab.click("Give the role")
    expect ann.send(Server.figures.progress()) == []
  })
}

fn role_of(admin: TestClient, id: Str) -> Role? {
  admin.send(Server.people.list()).first_where(it => it.id == id)?.role
}

// Another admin may change the role from the one that's `shown` before the press arrives.
test "one press never raises anyone's role, and lowers it without a question"
    with scenarios, test_tabs {
  (shown, pressed, actual) = (each(Role.all), each(Role.all), each(Role.all))
  if pressed == shown { return }
  play(() => {
    (admin, (_, id)) = (signed_in("admin"), invited("ann", shown))
    tab = admin.open_tab("/people")
    is_lowering = pressed.rank() < shown.rank()
    tab.set_network(:late_request(1s), optional: true)
    tab.click("Make ann@example.com {pressed.name}")
    expect tab.is_visible(css("dialog")) == not is_lowering
    admin.send(Server.people.set_role(id, actual))
    wait(5s)
    expect role_of(admin, id)
      == if is_lowering and pressed.rank() < actual.rank() { pressed } else { actual }
  })
}
