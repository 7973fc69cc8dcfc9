// What a requester does. Nothing here reads a figure, so no reply or refusal can give one away.
import calls { Seen }
import server/backend { Tx, User }
import ../share/area { Area }
import ../share/area_names { Naming }
import ../share/map { Neighborhood }
import ../share/status { Standing, Update }
import ./access
import ./city
import ./counts
import ./saved_request { most_unattended_requests, Request }
import ./snapshots
import ./state { State }

pub type Purpose = saved_request.Purpose

// `people` is the released total, once it's been answered.
pub data OwnRequest {
  standing: Standing,
  title: Text,
  naming: Naming,
  people: Int?,
  purpose: Text,
  asked_at: Moment,
  updates: List<Update>,
}

// So that one person can't bury the desk.
const most_open_requests = 10

fn shown(db: State, places: [Neighborhood], id: Str, request: Request) -> OwnRequest {
  OwnRequest {
    standing: request.standing(id),
    title: counts.find(db, request.count_id).title,
    naming: snapshots.naming_for(db, places, request),
    people: if request.status is :answered(number) {
      db.releases.get(number)?.total.people
    } else {
      none
    },
    purpose: request.purpose,
    asked_at: request.asked_at,
    updates: request.history.map(step => Update {
      at: step.at,
      status: step.status,
      area: step.area,
    }),
  }
}

// The newest comes first.
export query mine(user: User, db: State) -> List<OwnRequest> {
  places = city.neighborhoods(db)
  access.own_requests(db, user).reversed().map(((id, request)) => shown(db, places, id, request))
}

export query one(user: User, db: State, id: Text) -> OwnRequest {
  shown(db, city.neighborhoods(db), id, access.own_request(db, user, id))
}

export mutation ask(
  user: User,
  edit db: State,
  edit tx: Tx,
  count_id: Text,
  area: Area,
  purpose: Purpose,
) -> Text {
  if not counts.find(db, count_id).is_open {
    fail calls.invalid("The office isn't taking requests for that count.")
  }

  city.check_area(db, area)
  if db.release_for(count_id, area) is some(number) {
    fail calls.invalid("That total is already public, as release {number}.")
  }

  check_not_asked(db, user, count_id, area)
  check_room(db, user, tx.now)
  id = tx.new_id()
  db.requests.insert(id, Request(tx, count_id, area, purpose))
  id
}

fn check_not_asked(db: State, user: User, count_id: Str, area: Area) {
  if access.own_requests(db, user).any(row => row.1.is_waiting_for(count_id, area)) {
    fail calls.invalid("You've already asked for that area, and that request is still open.")
  }
}

fn check_room(db: State, user: User, now: Moment) {
  own = access.own_requests(db, user)
  if own.count(row => row.1.is_unattended(now)) >= most_unattended_requests {
    fail calls.invalid("You've made and withdrawn a lot of requests today. Try again tomorrow.")
  }

  open = own.count(row => row.1.status.is_open())
  if open >= most_open_requests {
    fail calls.invalid("You have {open} open requests. Withdraw one, or wait for an answer.")
  }
}

// The request goes back to the analysts, and isn't released here. Otherwise the requester would
// learn whether the wider total had been blocked since it was offered.
export mutation accept(user: User, edit db: State, edit tx: Tx, seen: Seen<Standing>) {
  id = seen.value.id
  var request = access.own_request(db, user, id)
  request.check_open()
  seen.check_unchanged(request.standing(id))
  :offered(wider) = copy request.status else fail calls.invalid("There's no offer to accept.")
  check_not_asked(db, user, request.count_id, wider)
  request.area = wider
  request.move_to(tx, :waiting)
  if db.release_for(request.count_id, request.area) is some(number) {
    request.move_to(tx, :answered(number))
  }

  db.requests.put(id, request)
}

// This is also how an offer is declined.
export mutation withdraw(user: User, edit db: State, edit tx: Tx, seen: Seen<Standing>) {
  id = seen.value.id
  var request = access.own_request(db, user, id)
  request.check_open()
  seen.check_unchanged(request.standing(id))
  request.move_to(tx, :withdrawn)
  db.requests.put(id, request)
}
