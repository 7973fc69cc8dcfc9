// The released totals, which anyone may read. They don't say who asked, or who decided.
import calls
import server/backend { User }
import ../share/area { Area }
import ./counts
import ./release { Release }
import ./state { State }

pub data Answer {
  key number: Int,
  count_id: Text,
  title: Text,
  description: Text,
  area: Area,
  people: Int,
  minimum: Int,
  released_at: Moment,
}

pub fn shown(db: State, number: Int, release: Release) -> Answer {
  count = counts.find(db, release.count_id)
  Answer {
    number,
    count_id: release.count_id,
    title: count.title,
    description: count.description,
    area: release.total.area,
    people: release.total.people,
    minimum: release.minimum,
    released_at: release.released_at,
  }
}

// The newest comes first.
export query list(_user: User?, db: State) -> List<Answer> by anyone {
  db.releases.all().reversed().to_list().map(((number, release)) => shown(db, number, release))
}

export query one(_user: User?, db: State, number: Int) -> Answer by anyone {
  release = db.releases.get(number) else fail calls.not_found("There's no such release.")
  shown(db, number, release)
}
