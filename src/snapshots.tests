import calls { Seen }
import server/scenarios { TestClient, kill, start }
import ../share/map { Tile }
import ./city
import ./decisions
import ./main { play }
import ./review
import ./helpers/asking { ask_for }
import ./helpers/entering { add_count, change, enter }
import ./helpers/maps { draw_city, rename_to }

// `release` and `edit_newest` are for the newest neighborhood, and a Which picks one of two counts.
type Which = Int where 0 <= it <= 1
type Step = add | release(Which) | edit_newest | crash
type Steps = List<Step> where 3 <= it.size <= 7

fn release_alone(admin: TestClient, count_id: Str, id: Int) {
  if admin.send(Server.review.try_area(count_id, Set.of([id]))).verdict is :published(_) { return }
  seen = admin.send(Server.review.one(ask_for(admin, count_id, [id])))
  _ = admin.send(Server.decisions.release(Seen.of(seen.proposal)))
}

// Every figure is large, so there's no other reason for a caution.
test "in any order of events, a total is safe just if its map is as old as the first release" (
  steps: Steps,
) with scenarios {
  set_time_limit(5m)
  play(() => {
    admin = draw_city()
    counts = ["Grants", "Tenants"].map(title => add_count(admin, title, [50, 50, 50, 50, 50]))
    var newest = 5, has_release = [false, false], added_later = [Set<Int>(), Set<Int>()]
    for at, step in steps {
      match step {
        :add => {
          newest += 1
          admin.send(Server.city.add(Tile { column: at, row: 1 }, "Ward {at}"))
          for which, count_id in counts {
            enter(admin, count_id, [change(newest, none, 50)])
            if has_release[which] { added_later[which].add(newest) }
          }
        }
        :release(which) => {
          release_alone(admin, counts[which], newest)
          has_release[which] = true
        }
        :edit_newest => {
          rename_to(admin, newest, "Renamed {at}")
          admin.send(Server.city.move_to(newest, Tile { column: at, row: 2 }))
        }
        :crash => {
          kill()
          start([])
        }
      }
    }

    for which, count_id in counts {
      for id in 5..=newest {
        found = admin.send(Server.review.try_area(count_id, Set.of([1, id])))
        expect found.verdict == if added_later[which].has(id) { :risky } else { :clear }
      }
    }
  })
}
