import server/scenarios { TestClient }
import ./city { alder, birch, draw_city }
import ./main { play }

// Adds a count that has these figures for Alder, Birch and so on, and returns its id.
pub fn add_count(analyst: TestClient, title: Str, people: [Int]) -> Text {
  id = analyst.send(Server.counts.add(CountDetails { title }))
  var changes = List<FigureChange>()
  for i, figure in people {
    changes.push(FigureChange { neighborhood_id: i + 1, was: none, now: figure })
  }

  analyst.send(Server.figures.enter(id, changes))
  id
}

pub fn change(neighborhood_id: Int, was: People?, now: People?) -> FigureChange {
  FigureChange { neighborhood_id, was, now }
}

fn saved_figures(analyst: TestClient, id: Str) -> List<People?> {
  analyst.send(Server.figures.sheet(id)).figures.map(figure => figure.people)
}

test "a figure can be changed or cleared, and zero isn't a blank" with scenarios {
  play(() => {
    admin = draw_city()
    id = add_count(admin, "Grants", [40, 3, 0])
    admin.send(Server.figures.enter(id, [change(alder, 40, 41), change(birch, 3, none)]))
    expect saved_figures(admin, id) == [some(41), none, some(0), none, none]
    expect admin.send(Server.figures.progress())[0].entered == 2
  })
}

test "a paste from a screen that's out of date saves nothing" with scenarios {
  play(() => {
    admin = draw_city()
    id = add_count(admin, "Grants", [40, 3])
    expect admin.send(Server.figures.enter(id, [
      change(alder, 40, 41),
      change(birch, 2, 7),
    ])) fails e
      and e.message == "Someone has just changed the figure for Birch, so nothing was saved."
    expect saved_figures(admin, id)[..2] == [some(40), some(3)]
  })
}
