// The released totals, which anyone may read. They don't say who asked, or who decided.
import calls
import csv
import time
import server/backend { User }
import server/http { Anyone }
import server/sheets
import ../share/area { Area }
import ../share/area_names { Naming }
import ./counts
import ./saved_release { Release }
import ./snapshots
import ./state { database, State }

pub data Answer {
  key number: Int,
  count_id: Text,
  title: Text,
  description: Text,
  area: Area,
  naming: Naming,
  people: Int,
  minimum: Int,
  released_at: Moment,
}

fn shown(db: State, number: Int, release: Release) -> Answer {
  // The store's rules are about the saved row, and this is what the public reads.
  claim result.number == number
    and result.count_id == release.count_id
    and result.area == release.total.area
  claim result.people == release.total.people and result.minimum == release.minimum
  claim db.counts.row(release.count_id)?.title == result.title
  claim db.snapshots.row(number) is some(kept)
    and kept.wording.description == result.description
    and kept.wording.naming == result.naming

  wording = snapshots.of_release(db, number).wording
  Answer {
    number,
    count_id: release.count_id,
    title: counts.title_of(db, release.count_id),
    description: wording.description,
    area: release.total.area,
    naming: wording.naming,
    people: release.total.people,
    minimum: release.minimum,
    released_at: release.released_at,
  }
}

// The newest comes first.
fn all(db: State) -> List<Answer> {
  db.releases.all().reversed().map(row => shown(db, row.key(), row.value()))
}

export query list(_user: User?, db: State) -> List<Answer> by anyone { all(db) }

export query one(_user: User?, db: State, number: Int) -> Answer by anyone {
  release = db.releases.get(number) else fail calls.not_found("There's no such release.")
  shown(db, number, release)
}

pub fn download(_: Anyone, request: http.Request) -> http.Response {
  database.read(request, db => spreadsheet(db))
}

// The same list as a file. Put any new logic here and not above, since privacy.stet covers this.
pub fn spreadsheet(db: State) -> http.Response {
  var sheet = csv.Writer.for_people(',', [:general, :words, :words])
  sheet.write_row(["Release", "Count", "Neighborhoods", "People", "Released (UTC)"])
  for answer in all(db) {
    area = answer.naming.names().join("; ")
    day = time.date(answer.released_at)
    sheet.write_row(["{answer.number}", answer.title, area, "{answer.people}", "{day}"])
  }

  sheets.download("published-answers.csv", sheet)
}
