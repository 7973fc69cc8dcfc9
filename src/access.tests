import calls { Seen }
import server/access_test { Customer }
import server/scenarios { TestClient, anonymous }
import server/two_worlds
import ../share/map { Tile }
import ./assessment { Verdict }
import ./batch
import ./breakdowns
import ./city
import ./counts { CountDetails }
import ./decisions
import ./figures
import ./main { play }
import ./people
import ./requests
import ./review
import ./sample
import ./helpers/accounts { invited, joined, signed_in }
import ./helpers/asking {
  accept_offer, ask_for, guessed_preview, offer_area, previews, publish, releasing, standing_of,
}
import ./helpers/desks { open_desk }
import ./helpers/entering { add_count, add_part, change, enter, set_covering, unlink_part }
import ./helpers/maps { alder, birch, cedar, dale, elm }

// This fails if a user can see or change what's another's, or use what's only for staff. It finds
// each export by itself, so a new one is covered too. What's meant for everyone is listed here.
test "each route keeps users apart" with scenarios {
  set_time_limit(5m)
  access_test.run(play_at_desk, set_up_users, [
    :shared("/_calls/account/join"),
    :shared("/_calls/reset/*"),
    :shared("/_calls/answers/*"),
    :shared("/answers.csv"),
    :shared("/_calls/city/overview"),
    :shared("/_calls/counts/list"),
    :shared_input("/_calls/requests/ask", "count_id"),
    :untested("/_calls/sample/load"),  // It needs an empty desk, so sample.tests tries each role.
  ])
}

// The test above lets a `:shared` route send anything. Those below play a scene twice, changing
// only a secret, and fail if any route then sends an outsider something different.
test "only staff can tell what a member's email address is" with scenarios {
  set_time_limit(5m)
  two_worlds.run(play_at_desk, worlds => {
    (admin, (bo, _)) = (signed_in("admin"), invited("bo"))
    _ = worlds.secretly_either(
      owner: admin,
      outsiders: [bo, anonymous()],
      () => admin.post_call(Server.people.invite("Ann", "ann@example.com", :requester)),
      () => admin.post_call(Server.people.invite("Ann", "amy@example.com", :requester)),
    )
    act_as_requester(bo)
  })
}

test "a rival can't tell what Ann has asked for, or why" with scenarios {
  set_time_limit(5m)
  two_worlds.run(play_at_desk, worlds => {
    (ann, bo) = (joined("ann"), joined("bo"))
    _ = worlds.secretly_either(
      owner: ann,
      outsiders: [bo, anonymous()],
      () => ann.post_call(Server.requests.ask(grants_id(), Set.of([alder]), "A scoop")),
      () => ann.post_call(Server.requests.ask(grants_id(), Set.of([cedar]), "Homework")),
    )
    act_as_requester(bo)
  })
}

// The proofs take a new request's id as given, so this would notice if ids counted the requests.
test "a rival can't tell that Ann has asked at all, even by asking for the same total"
    with scenarios {
  set_time_limit(5m)
  two_worlds.run(play_at_desk, worlds => {
    (ann, bo, grants) = (joined("ann"), joined("bo"), grants_id())
    _ = worlds.secretly(
      owner: ann,
      outsiders: [bo, anonymous()],
      () => ann.post_call(Server.requests.ask(grants, Set.of([alder]), "A scoop")),
    )
    _ = ask_for(bo, grants, [alder])
    act_as_requester(bo)
  })
}

// In one world Cedar has 3 people, so Bo's requests are blocked, and in the other it has 30. Alder
// and Birch differ too, though their published total is the same.
test "requesters and visitors can't tell what a figure is, or that a total is blocked"
    with scenarios {
  set_time_limit(5m)
  two_worlds.run(play_at_desk, worlds => {
    (admin, bo, grants) = (signed_in("admin"), joined("bo"), grants_id())
    _ = worlds.secretly_either(
      owner: admin,
      outsiders: [bo, anonymous()],
      () => admin.post_call(Server.figures.enter(grants, [change(cedar, 25, 3)])),
      () => admin.post_call(Server.figures.enter(grants, [
        change(alder, 41, 20),
        change(birch, 3, 24),
        change(cedar, 25, 30),
      ])),
    )

    publish(admin, grants, [alder, birch], 44)
    _ = ask_for(bo, grants, [cedar])
    _ = ask_for(bo, grants, [alder, birch, cedar])
    act_as_requester(bo)
  })
}

// In the second world, nothing has been saved for the new count at all.
test "requesters and visitors can't tell whether a figure has been entered" with scenarios {
  set_time_limit(5m)
  two_worlds.run(play_at_desk, worlds => {
    (admin, bo) = (signed_in("admin"), joined("bo"))
    tenants = admin.send(Server.counts.add(CountDetails { title: "Tenants" }))
    _ = worlds.secretly(
      owner: admin,
      outsiders: [bo, anonymous()],
      () => admin.post_call(Server.figures.enter(tenants, [change(alder, none, 50)])),
    )

    _ = ask_for(bo, tenants, [alder])
    id = ask_for(bo, tenants, [alder, birch])
    bo.send(Server.requests.withdraw(Seen.of(standing_of(bo, id))))
    act_as_requester(bo)
  })
}

// Birch and Cedar are safe when they're offered, with 28 people, and stay so in the second world.
// In the first they become too few, or lose a figure, or come within 3 of the release that follows.
test "a requester can't tell that an offered area is blocked by the time they accept it"
    with scenarios {
  set_time_limit(5m)
  (changes, verdict) = each(
    ([change(cedar, 25, 2), change(elm, 17, 40)], Verdict.too_few),
    ([change(cedar, 25, 39), change(elm, 17, 3)], Verdict.too_close),
    ([change(cedar, 25, none), change(elm, 17, 18)], Verdict.incomplete),
  )
  two_worlds.run(play_at_desk, worlds => {
    (admin, bo, grants) = (signed_in("admin"), joined("bo"), grants_id())
    id = ask_for(bo, grants, [birch])
    offer_area(admin, bo, id, [birch, cedar])
    _ = worlds.secretly_either(
      owner: admin,
      outsiders: [bo, anonymous()],
      () => admin.post_call(Server.figures.enter(grants, changes)),
      () => admin.post_call(Server.figures.enter(grants, [
        change(cedar, 25, 26),
        change(elm, 17, 16),
      ])),
    )

    if verdict is not :incomplete { publish(admin, grants, [birch, cedar, elm], 45) }
    accept_offer(bo, id)
    expect standing_of(bo, id).status is :waiting
    found = admin.send(Server.review.one(id)).found
    expect found.verdict == if found.people == 29 { :clear } else { verdict }

    _ = bo.post_call(releasing(bo, id, 29))
    _ = bo.post_call(Server.batch.release([guessed_preview(bo, id, 29)]))
    _ = bo.post_call(Server.sample.load())
    bo.send(Server.requests.withdraw(Seen.of(standing_of(bo, id))))
  })
}

// In the first world Bo's requests for the part are blocked or get a caution, and in the second
// they're safe. Its first release comes after Fir is added, but its whole's comes before.
test "requesters and visitors can't tell that counts are linked" with scenarios {
  set_time_limit(5m)
  two_worlds.run(play_at_desk, worlds => {
    (admin, bo, grants, fir) = (signed_in("admin"), joined("bo"), grants_id(), 6)
    young = add_count(admin, "Under 65", [40, 3, 12])
    publish(admin, grants, [alder], 41)
    admin.send(Server.city.add(Tile { column: 0, row: 1 }, "Fir"))
    enter(admin, grants, [change(fir, none, 43)])
    enter(admin, young, [change(fir, none, 30)])
    placing = admin.send(Server.breakdowns.of_count(young)).placing
    _ = worlds.secretly(
      owner: admin,
      outsiders: [bo, anonymous()],
      () => admin.post_call(Server.breakdowns.link(Seen.of(placing), grants, "By age")),
    )

    for id in [alder, fir] { _ = ask_for(bo, young, [id]) }
    publish(admin, young, [cedar], 12)
    act_as_requester(bo)
  })
}

// In the first world Bo's request for Alder and Cedar gets a caution, and his offer has one too.
test "requesters and visitors can't tell that a figure is marked as wrong" with scenarios {
  set_time_limit(5m)
  two_worlds.run(play_at_desk, worlds => {
    (admin, bo, grants) = (signed_in("admin"), joined("bo"), grants_id())
    publish(admin, grants, [alder], 41)
    _ = worlds.secretly(
      owner: admin,
      outsiders: [bo, anonymous()],
      () => admin.post_call(Server.figures.set_wrong(grants, alder, true)),
    )

    _ = ask_for(bo, grants, [alder, cedar])
    id = ask_for(bo, grants, [elm])
    offer_area(admin, bo, id, [alder, elm])
    accept_offer(bo, id)
    _ = bo.post_call(Server.figures.set_wrong(grants, alder, false))
    act_as_requester(bo)
  })
}

// Starts a server that has the scenes' city and its count of grants.
fn play_at_desk(scene: fn()) {
  play(() => {
    _ = open_desk()
    scene()
  })
}

fn grants_id() -> Text {
  listed = anonymous().send(Server.counts.list())
  listed.first_where(count => count.details.title == "Grants")?.id else panic("not listed")
}

// two_worlds can't make up these calls, since their arguments have to agree with one another.
fn act_as_requester(user: TestClient) {
  offered = ask_for(user, grants_id(), [dale])
  offer_area(signed_in("admin"), user, offered, [dale, elm])
  _ = user.post_call(releasing(user, offered, 0))
  _ = user.post_call(Server.sample.load())
  accept_offer(user, offered)
  id = ask_for(user, grants_id(), [birch])
  user.send(Server.requests.withdraw(Seen.of(standing_of(user, id))))
}

// Takes some requests through every step, for the access test to copy.
fn use_the_desk(user: TestClient, admin: TestClient, name: Str) {
  admin.send(Server.city.add(Tile { column: name.size, row: 1 }, "Hill {name.size}"))

  // Titles are public, so it's the purposes that carry the user's name.
  count_id = add_count(admin, "Count {admin.send(Server.counts.list()).size}", [41, 3, 25, 0, 17])
  unlink_part(admin, add_part(admin, count_id, "Part {admin.send(Server.counts.list()).size}", []))
  _ = add_part(admin, count_id, "Part {admin.send(Server.counts.list()).size}", [])
  set_covering(admin, count_id)
  ids = [birch, dale, elm].map(
    id => user.send(Server.requests.ask(count_id, Set.of([id]), "For {name}"))
  )
  (widened, refused, withdrawn) = (ids[0], ids[1], ids[2])
  offer_area(admin, user, widened, [alder, birch])
  accept_offer(user, widened)
  _ = admin.send(releasing(user, widened, 44))
  for is_wrong in [true, false] {
    admin.send(Server.figures.set_wrong(count_id, alder, is_wrong))
  }

  admin.send(Server.decisions.refuse(Seen.of(standing_of(user, refused)), :privacy))
  user.send(Server.requests.withdraw(Seen.of(standing_of(user, withdrawn))))
  ticked = user.send(Server.requests.ask(count_id, Set.of([cedar]), "For {name}"))
  _ = admin.send(Server.batch.release(previews(admin).filter(it => it.id == ticked)))
}

// What a lower role may use is listed after `except`, so a route that's added later is refused too.
const only_for_analysts = """
  /_calls/* except /_calls/account/* /_calls/reset/* /_calls/sign_out /_calls/requests/*
  /_calls/session /_calls/answers/* /_calls/city/overview /_calls/counts/list
  """

const only_for_admins = """
  /_calls/people/* /_calls/city/* /_calls/sample/* except /_calls/people/list /_calls/people/invite
  /_calls/people/withdraw /_calls/people/set_disabled /_calls/city/overview
  """

// This is called for each of two users, on one server. If the test can't make an export work, it
// prints a line to add here, and a release waits for that.
fn set_up_users(name: Str) -> Customer {
  (user, signed_out, admin) = (joined(name), joined("old-{name}"), signed_in("admin"))
  expect signed_out.post("/_calls/sign_out", "").status() == 204
  ((clerk, _), (leaver, leaver_id)) =
    (invited("clerk-{name}", :analyst), invited("left-{name}", :analyst))
  use_the_desk(user, admin, name)
  Customer {
    people: [user],
    staff: [copy admin, copy clerk],  // They may see every user's data.
    staff_only: [only_for_analysts],
    refused: [(signed_out, "/_calls/account/my_name"), (clerk, only_for_admins)],
    leavers: [(leaver, admin.new_call(Server.people.set_disabled(leaver_id, true)))],
  }
}
