import server/scenarios { anonymous }
import ./main { play }
import ./helpers/accounts { signed_in }

test "anyone can list the counts, and no two have the same title" with scenarios {
  play(() => {
    admin = signed_in("admin")
    _ = admin.send(Server.counts.add(CountDetails { title: "Tenants" }))
    id = admin.send(Server.counts.add(CountDetails { title: "Grants" }))
    expect anonymous().send(Server.counts.list()).map(it => it.details.title)
      == ["Grants", "Tenants"]

    renaming = Edit.of(CountDetails { title: "Grants" }, CountDetails { title: "TENANTS " })
    expect admin.send(Server.counts.update(id, renaming)) fails e
      and e.message == "There's already a count with that title."
  })
}

test "a stray space or a hidden character doesn't make another title" with scenarios {
  twin = each(
    "Home  grants",
    "Home\u{a0}grants",
    "Home\tgrants",
    "Home gr\u{200b}ants",
    "Ho\u{ad}me grants",
  )
  play(() => {
    admin = signed_in("admin")
    _ = admin.send(Server.counts.add(CountDetails { title: "Home grants" }))
    id = admin.send(Server.counts.add(CountDetails { title: "Homegrants" }))
    expect admin.send(Server.counts.add(CountDetails { title: twin })) fails e
      and e.message == "There's already a count with that title."
    retitling = Edit.of(CountDetails { title: "Homegrants" }, CountDetails { title: twin })
    expect admin.send(Server.counts.update(id, retitling)) fails e
      and e.message == "There's already a count with that title."
  })
}
