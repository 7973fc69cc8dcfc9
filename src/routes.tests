// Plays generated calls on the server and on a plain desk that's written from NOTES.md. They have
// to accept and refuse the same calls, and show the same requests and answers after each.
import calls { Edit, Seen }
import server/scenarios { TestClient, anonymous, kill, start }
import ../share/area { Area }
import ../share/status { Status }
import ./account { joined }
import ./figures { change }
import ./main { play }
import ./requests { open_desk, standing_of }

type Person = ann | bo
type Place = Int where 1 <= it <= 4
type Mask = Int where 1 <= it <= 15  // An area, with a bit for each Place.
type Pick = Int where 0 <= it <= 5   // A request, counting back from the newest.
type Figure = Int where 0 <= it <= 12
type Floor = Int where 2 <= it <= 30

type Step =
  | ask(Person, Mask)
  | ask_and_release(Person, Mask)
  | release(Pick)
  | offer(Pick, Mask)
  | accept(Pick)
  | withdraw(Pick)
  | refuse(Pick)
  | enter(Place, Figure?)
  | set_minimum(Floor)
  | crash

type Steps = List<Step> where it.size <= 24

fn area_of(mask: Mask) -> Area {
  Set.of([1, 2, 3, 4].filter(id => (mask >> (id - 1)) & 1 == 1))
}

// ## The plain desk

data Asked { id: Text, person: Person, area: Area, status: Status }
data Published { area: Area, people: Int, minimum: Int }

// It starts with the figures that open_desk enters.
data Desk {
  figures: List<Int?> = [41, 3, 25, 0],
  minimum: Int = 10,
  asked: List<Asked> = [],
  published: List<Published> = [],
}

fn Asked.is_open(self) -> Bool { @status is :waiting | :offered(_) }

fn Desk.people_in(self, area: Area) -> Int { area.keys().sum(id => @figures[id - 1] else 0) }

fn Desk.number_of(self, area: Area) -> Int? {
  (try @published.find_where(it => it.area == area)) + 1
}

fn Desk.singles_out(self, outer: Area, inner: Area) -> Bool {
  outer.has_all(inner) and @people_in(outer.difference(inner)) < @minimum
}

fn Desk.may_publish(self, area: Area) -> Bool {
  area.all(id => @figures[id - 1] is not none)
    and @people_in(area) >= @minimum
    and not @published.any(it => @singles_out(area, it.area) or @singles_out(it.area, area))
}

fn Desk.publish(edit self, area: Area) {
  @published.push(Published { area, people: @people_in(area), minimum: @minimum })
  for edit request in @asked {
    if request.is_open() and request.area == area { request.status = :answered(@published.size) }
  }
}

// ## Taking a step on both

data Clients { admin: TestClient, people: List<TestClient>, count_id: Text }

fn is_accepted(call: fn() fails calls.CallError) -> Bool {
  call() catch e {
    expect e.kind is :invalid  // and not a fault of the server's, such as a broken rule
    return false
  }

  true
}

fn ask(edit desk: Desk, clients: Clients, person: Person, area: Area) {
  open = desk.asked.filter(it => it.person == person and it.is_open())
  is_allowed = desk.number_of(area) is none and open.size < 10 and open.all(it => it.area != area)
  expect is_allowed == is_accepted(() => {
    id = clients.people[Int(person)].send(Server.requests.ask(clients.count_id, area, ""))
    desk.asked.push(Asked { id, person, area, status: :waiting })
  })
}

fn act_on_request(edit desk: Desk, clients: Clients, pick: Pick, step: Step) {
  if desk.asked.is_empty() { return }
  at = desk.asked.size - 1 - pick % desk.asked.size
  was = copy desk.asked[at]
  (admin, requester) = (clients.admin, clients.people[Int(was.person)])
  seen = Seen.of(standing_of(requester, was.id))
  match step {
    :offer(_, mask) => {
      wider = was.area.union(area_of(mask))
      is_allowed = was.is_open()
        and wider != was.area
        and was.status != :offered(wider)
        and (desk.may_publish(wider) or desk.number_of(wider) is not none)
      expect is_allowed == is_accepted(() => admin.send(Server.decisions.offer(seen, wider)))
      if is_allowed { desk.asked[at].status = :offered(wider) }
    }
    :accept(_) => {
      open = desk.asked.filter(it => it.person == was.person and it.is_open())
      is_allowed = was.status is :offered(offer) and open.all(it => it.area != offer)
      expect is_allowed == is_accepted(() => requester.send(Server.requests.accept(seen)))
      :offered(area) = was.status else return
      if not is_allowed { return }
      status: Status = if desk.number_of(area) is some(number) {
        :answered(number)
      } else {
        :waiting
      }

      desk.asked[at] = Asked { ..was, area, status }
    }
    :withdraw(_) => {
      expect was.is_open() == is_accepted(() => requester.send(Server.requests.withdraw(seen)))
      if was.is_open() { desk.asked[at].status = :withdrawn }
    }
    :refuse(_) => {
      expect was.is_open() == is_accepted(() => admin.send(Server.decisions.refuse(seen, :privacy)))
      if was.is_open() { desk.asked[at].status = :refused(:privacy) }
    }
    else => {
      proposal = Seen.of(admin.send(Server.review.one(was.id)).proposal)
      is_allowed = was.is_open() and desk.may_publish(was.area)
      expect is_allowed == is_accepted(() => { _ = admin.send(Server.decisions.release(proposal)) })
      if is_allowed { desk.publish(was.area) }
    }
  }
}

fn take_step(edit desk: Desk, clients: Clients, step: Step) {
  match step {
    :ask(person, mask) => ask(edit desk, clients, person, area_of(mask))
    :ask_and_release(person, mask) => {
      ask(edit desk, clients, person, area_of(mask))
      act_on_request(edit desk, clients, 0, :release(0))
    }
    :release(pick) | :offer(pick, _) | :accept(pick) | :withdraw(pick) | :refuse(pick) =>
      act_on_request(edit desk, clients, pick, step)
    :enter(id, people) => {
      was = desk.figures[id - 1]
      is_allowed = was == people or desk.published.all(it => not it.area.has(id))
      entering = Server.figures.enter(clients.count_id, [change(id, was, people)])
      expect is_allowed == is_accepted(() => clients.admin.send(entering))
      if is_allowed { desk.figures[id - 1] = people }
    }
    :set_minimum(minimum) => {
      desk.minimum = clients.admin.send(Server.city.set_minimum(Edit.of(desk.minimum, minimum)))
      expect desk.minimum == minimum
    }
    :crash => {
      kill()
      start([])
    }
  }
}

fn check_screens(desk: Desk, clients: Clients) {
  shown = anonymous().send(Server.answers.list()).reversed()
  expect shown.map(it => Published { area: it.area, people: it.people, minimum: it.minimum })
    == desk.published
  for person in Person.all {
    own = clients.people[Int(person)].send(Server.requests.mine()).reversed()
    expect own.map(it => Asked {
      id: it.standing.id,
      person,
      area: it.standing.area,
      status: it.standing.status,
    }) == desk.asked.filter(it => it.person == person)

    expect own.all(
      it => it.people
        == if it.standing.status is :answered(_) {
          some(desk.people_in(it.standing.area))
        } else {
          none
        }
    )
  }
}

fn compare(steps: [Step]) {
  play(() => {
    (admin, count_id) = open_desk()
    clients = Clients { admin, people: [joined("ann"), joined("bo")], count_id }
    var desk = Desk {}
    for step in steps {
      take_step(edit desk, clients, step)
      check_screens(desk, clients)
    }
  })
}

test "the server agrees with a plain desk" (steps: Steps) with scenarios {
  set_time_limit(5m)
  compare(steps)
}

// Generated steps seldom line up like this.
test "they agree when a total is released while an offer is out, and the minimum then falls"
    with scenarios {
  compare([
    :ask(:ann, 0b0001),
    :offer(0, 0b0010),
    :ask_and_release(:bo, 0b0001),
    :accept(1),
    :ask_and_release(:ann, 0b0011),
    :set_minimum(3),
    :crash,
    :release(0),
  ])
}

test "they agree when an offered area has been asked for too, by the same person or another"
    with scenarios {
  compare([:ask(:ann, 0b0001), :offer(0, 0b0010), :ask(each(:ann, :bo), 0b0011), :accept(1)])
}
