import server/scenarios { TestClient, kill, start }
import ./city { alder, draw_city }
import ./decisions { publish }
import ./figures { add_count }
import ./main { play }

fn placing_of(analyst: TestClient, count_id: Str) -> Placing {
  analyst.send(Server.breakdowns.of_count(count_id)).placing
}

pub fn link_part(analyst: TestClient, part_id: Str, whole_id: Str, name: BreakdownName = "By age") {
  analyst.send(Server.breakdowns.link(Seen.of(placing_of(analyst, part_id)), whole_id, name))
}

pub fn unlink_part(analyst: TestClient, part_id: Str) {
  analyst.send(Server.breakdowns.unlink(Seen.of(placing_of(analyst, part_id))))
}

// Adds a count that has these figures, as a part of the whole, and returns its id.
pub fn add_part(
  analyst: TestClient,
  whole_id: Str,
  title: Str,
  people: [Int],
  name: BreakdownName = "By age",
) -> Text {
  id = add_count(analyst, title, people)
  link_part(analyst, id, whole_id, name: name)
  id
}

// Draws the city, and adds "Grants" and its part "Under 65". Returns the admin and their ids.
pub fn open_linked_desk(grants: [Int], under_65: [Int]) -> (TestClient, Text, Text) {
  admin = draw_city()
  whole_id = add_count(admin, "Grants", grants)
  (admin, whole_id, add_part(admin, whole_id, "Under 65", under_65))
}

// Each count that this one could be a part of, with its breakdowns.
fn wholes_for(analyst: TestClient, count_id: Str) -> List<Text> {
  wholes = analyst.send(Server.breakdowns.of_count(count_id)).wholes
  wholes.map(it => "{it.title}: {it.breakdowns.join(", ")}")
}

test "a count can't be a part of itself or of a part, and a whole can't be a part" with scenarios {
  play(() => {
    (admin, grants, young) = open_linked_desk([30], [12])
    other = add_count(admin, "Other", [])
    expect link_part(admin, other, other) fails e and e.message.contains("a part of itself")
    expect link_part(admin, other, young) fails e
      and e.message == "Under 65 is a part, so it can't have parts of its own."
    expect link_part(admin, grants, other) fails e
      and e.message == "Grants has parts of its own, so it can't be a part."
    expect link_part(admin, other, "nothing") fails e and e.kind is :not_found
    expect wholes_for(admin, other) == ["Grants: By age"]
  })
}

test "a breakdown is found whatever the case of its name, and goes with its last part"
    with scenarios {
  play(() => {
    (admin, grants, young) = open_linked_desk([30], [12])
    (aged, loans) =
      (add_part(admin, grants, "Over 80", [], name: "BY AGE "), add_count(admin, "Loans", []))
    expect wholes_for(admin, young) == ["Grants: By age", "Loans: "]
    link_part(admin, young, grants, name: "By work")
    expect wholes_for(admin, young) == ["Grants: By age, By work", "Loans: "]
    link_part(admin, young, loans)
    unlink_part(admin, aged)
    expect wholes_for(admin, young) == ["Grants: ", "Loans: By age", "Over 80: "]
  })
}

test "a part can be moved or unlinked until it has a release, even if its whole has one"
    with scenarios {
  play(() => {
    (admin, grants, young) = open_linked_desk([30], [12])
    publish(admin, grants, [alder], 30)
    unlink_part(admin, young)
    link_part(admin, young, grants, name: "By work")
    publish(admin, young, [alder], 12)
    kill()
    start([])
    expect unlink_part(admin, young) fails e
      and e.message == "Under 65 has a release, so it can't be moved or unlinked."
    expect link_part(admin, young, grants) fails e and e.message.contains("has a release")
    expect placing_of(admin, young).link
      == Link { whole_id: grants, whole: "Grants", breakdown: "By work" }
  })
}

test "a link isn't made for good by someone who thought that it could be undone" with scenarios {
  play(() => {
    admin = draw_city()
    (grants, young) = (add_count(admin, "Grants", [30]), add_count(admin, "Under 65", [12]))
    stale = Server.breakdowns.link(Seen.of(placing_of(admin, young)), grants, "By age")
    publish(admin, young, [alder], 12)
    expect admin.send(stale) fails e and e.code == "changed_elsewhere"
    expect placing_of(admin, young).link is none
  })
}
