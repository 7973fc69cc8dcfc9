// Plays generated calls on the server and on a plain desk that's written from NOTES.md. They have
// to accept and refuse the same calls, and show the same requests and answers after each.
import calls { Edit, Seen }
import server/scenarios { TestClient, anonymous, kill, start }
import ../share/area { Area }
import ../share/status { Status }
import ./batch { Preview }
import ./figures
import ./main { play }
import ./requests
import ./helpers/accounts { joined }
import ./helpers/areas { area_of }
import ./helpers/asking { previews, standing_of }
import ./helpers/desks { open_desk }
import ./helpers/entering { add_count, change, enter, link_part, set_covering, unlink_part }

type Person = ann | bo
type Kind = whole | part  // The two counts, which start out unlinked.
type Place = Int where 1 <= it <= 4
type Mask = Int where 1 <= it <= 15  // An area, with a bit for each Place.
type Pick = Int where 0 <= it <= 5   // A request, counting back from the newest.
type Figure = Int where 0 <= it <= 12
type Floor = Int where 2 <= it <= 30

type Step =
  | ask(Person, Mask)
  | ask_and_release(Person, Mask)
  | release(Pick)
  | tick_all  // and open the confirmation, which stays open through later steps
  | confirm
  | offer(Pick, Mask)
  | accept(Pick)
  | withdraw(Pick)
  | refuse(Pick)
  | enter(Place, Figure?)
  | set_wrong(Place, Bool)
  | set_minimum(Floor)
  | turn_to(Kind)  // Later steps ask for this count, and enter its figures.
  | link
  | unlink
  | set_covering(Bool)
  | crash

type Steps = List<Step> where it.size <= 24

// ## The plain desk

data Asked { id: Text, person: Person, kind: Kind, area: Area, status: Status }
data Published { kind: Kind, area: Area, people: Int, minimum: Int }

// It starts with the figures that open_desk enters, and then the part's.
data Desk {
  figures: List<List<Int?>> = [[41, 3, 25, 0], [35, 3, 12, 0]],
  wrong: Set<(Kind, Int)> = Set(),
  kind: Kind = :whole,
  is_linked: Bool = false,
  covers_everyone: Bool = false,
  minimum: Int = 10,
  asked: List<Asked> = [],
  published: List<Published> = [],
  ticked: List<Preview> = [],
}

fn Asked.is_open(self) -> Bool { @status is :waiting | :offered(_) }

fn Asked.is_for(self, kind: Kind, area: Area) -> Bool { @kind == kind and @area == area }

fn Desk.people_in(self, kind: Kind, area: Area) -> Int {
  area.keys().sum(id => @figures[Int(kind)][id - 1] else 0)
}

fn Desk.has_wrong_figure(self, kind: Kind, area: Area) -> Bool {
  area.any(id => @wrong.has((kind, id)))
}

fn Desk.number_of(self, kind: Kind, area: Area) -> Int? {
  (try @published.find_where(it => it.kind == kind and it.area == area)) + 1
}

fn Desk.singles_out(self, outer: Published, inner: Published) -> Bool {
  if not outer.area.has_all(inner.area) { return false }
  around = @people_in(outer.kind, outer.area.difference(inner.area))
  if outer.kind == inner.kind { return around < @minimum }
  outside_part = @people_in(:whole, inner.area) - @people_in(:part, inner.area)
  @is_linked and outer.kind is :whole and around + outside_part < @minimum
}

fn Desk.total_for(self, kind: Kind, area: Area) -> Published {
  Published { kind, area, people: @people_in(kind, area), minimum: @minimum }
}

fn Desk.may_publish(self, kind: Kind, area: Area) -> Bool {
  total = @total_for(kind, area)
  area.all(id => @figures[Int(kind)][id - 1] is not none)
    and total.people >= @minimum
    and not @published.any(it => @singles_out(total, it) or @singles_out(it, total))
}

fn Desk.publish(edit self, kind: Kind, area: Area) {
  @published.push(@total_for(kind, area))
  for edit request in @asked {
    if request.is_open() and request.is_for(kind, area) {
      request.status = :answered(@published.size)
    }
  }
}

fn Desk.does_part_fit(self) -> Bool {
  not @is_linked or [0, 1, 2, 3].all(at => match (@figures[0][at], @figures[1][at]) {
    (some(whole), some(part)) => part == whole or (part < whole and not @covers_everyone)
    else => true
  })
}

// ## Taking a step on both

data Clients { admin: TestClient, people: List<TestClient>, count_ids: List<Text> }

fn is_accepted(call: fn() fails calls.CallError) -> Bool {
  call() catch e {
    expect e.kind is :invalid  // and not a fault of the server's, such as a broken rule
    return false
  }

  true
}

fn ask(edit desk: Desk, clients: Clients, person: Person, area: Area) {
  open = desk.asked.filter(it => it.person == person and it.is_open())
  is_allowed = desk.number_of(desk.kind, area) is none
    and open.size < 10
    and open.all(it => not it.is_for(desk.kind, area))
  expect is_allowed == is_accepted(() => {
    id = clients.people[Int(person)].send(
      Server.requests.ask(clients.count_ids[Int(desk.kind)], area, "")
    )
    desk.asked.push(Asked { id, person, kind: desk.kind, area, status: :waiting })
  })
}

fn act_on_request(edit desk: Desk, clients: Clients, pick: Pick, step: Step) {
  if desk.asked.is_empty() { return }
  at = desk.asked.size - 1 - pick % desk.asked.size
  was = copy desk.asked[at]
  (admin, requester) = (clients.admin, clients.people[Int(was.person)])
  seen = Seen.of(standing_of(requester, was.id))
  match step {
    :offer(_, mask) => {
      wider = was.area.union(area_of(mask))
      is_allowed = was.is_open()
        and wider != was.area
        and was.status != :offered(wider)
        and (desk.may_publish(was.kind, wider) or desk.number_of(was.kind, wider) is not none)
      expect is_allowed == is_accepted(() => admin.send(Server.decisions.offer(seen, wider)))
      if is_allowed { desk.asked[at].status = :offered(wider) }
    }
    :accept(_) => {
      open = desk.asked.filter(it => it.person == was.person and it.is_open())
      is_allowed = was.status is :offered(offer) and open.all(it => not it.is_for(was.kind, offer))
      expect is_allowed == is_accepted(() => requester.send(Server.requests.accept(seen)))
      :offered(area) = was.status else return
      if not is_allowed { return }
      status: Status = if desk.number_of(was.kind, area) is some(number) {
        :answered(number)
      } else {
        :waiting
      }

      desk.asked[at] = Asked { ..was, area, status }
    }
    :withdraw(_) => {
      expect was.is_open() == is_accepted(() => requester.send(Server.requests.withdraw(seen)))
      if was.is_open() { desk.asked[at].status = :withdrawn }
    }
    :refuse(_) => {
      expect was.is_open() == is_accepted(() => admin.send(Server.decisions.refuse(seen, :privacy)))
      if was.is_open() { desk.asked[at].status = :refused(:privacy) }
    }
    else => {
      proposal = Seen.of(admin.send(Server.review.one(was.id)).proposal)
      is_allowed = was.is_open() and desk.may_publish(was.kind, was.area)
      expect is_allowed == is_accepted(() => { _ = admin.send(Server.decisions.release(proposal)) })
      if is_allowed { desk.publish(was.kind, was.area) }
    }
  }
}

// The plain desk knows of no caution but a marked figure's, so it takes the server's word for
// others.
fn confirm_ticked(edit desk: Desk, clients: Clients) {
  outcomes = clients.admin.send(Server.batch.release(desk.ticked))
  earlier = copy desk.asked
  for at, was in earlier {
    seen = copy desk.ticked.first_where(it => it.id == was.id) else continue
    if desk.asked[at].status is :waiting
        and was.area == seen.area
        and desk.people_in(was.kind, was.area) == seen.people
        and desk.may_publish(was.kind, was.area)
        and not desk.has_wrong_figure(was.kind, was.area)
        and not (outcomes[was.id] is :left(reason) and reason.contains("has a caution")) {
      desk.publish(was.kind, was.area)
    }
  }

  for at, was in earlier {
    expect (outcomes.get(was.id) == :answered) == (desk.asked[at].status != was.status)
  }
}

// For a call that's also refused if the part would no longer fit its whole.
fn move_on(edit desk: Desk, next: Desk, is_free: Bool, call: fn() fails calls.CallError) {
  is_allowed = is_free and next.does_part_fit()
  expect is_allowed == is_accepted(call)
  if is_allowed { desk = next }
}

fn kind_of(title: Str) -> Kind {
  if title == "Grants" { :whole } else { :part }
}

fn take_step(edit desk: Desk, clients: Clients, step: Step) {
  match step {
    :ask(person, mask) => ask(edit desk, clients, person, area_of(mask))
    :ask_and_release(person, mask) => {
      ask(edit desk, clients, person, area_of(mask))
      act_on_request(edit desk, clients, 0, :release(0))
    }
    :release(pick) | :offer(pick, _) | :accept(pick) | :withdraw(pick) | :refuse(pick) =>
      act_on_request(edit desk, clients, pick, step)
    :tick_all => {
      desk.ticked = previews(clients.admin)
      expect desk.ticked.all(it => not desk.has_wrong_figure(kind_of(it.title), it.area))
    }
    :confirm => confirm_ticked(edit desk, clients)
    :enter(id, people) => {
      (which, was) = (Int(desk.kind), desk.figures[Int(desk.kind)][id - 1])
      var next = copy desk
      next.figures[which][id - 1] = people
      is_free =
        was == people or not desk.published.any(it => it.kind == desk.kind and it.area.has(id))
      entering = Server.figures.enter(clients.count_ids[which], [change(id, was, people)])
      move_on(edit desk, next, is_free, () => { _ = clients.admin.send(entering) })
    }
    :set_wrong(id, is_wrong) => {
      is_locked = desk.published.any(it => it.kind == desk.kind and it.area.has(id))
      marking = Server.figures.set_wrong(clients.count_ids[Int(desk.kind)], id, is_wrong)
      expect is_locked == is_accepted(() => clients.admin.send(marking))
      _ = desk.wrong.swap_remove((desk.kind, id))
      if is_locked and is_wrong { desk.wrong.add((desk.kind, id)) }
    }
    :turn_to(kind) => desk.kind = kind
    :link => {
      next = Desk { ..desk, is_linked: true }
      move_on(
        edit desk,
        next,
        true,
        () => link_part(clients.admin, clients.count_ids[1], clients.count_ids[0]),
      )
    }
    :unlink => {
      next = Desk { ..desk, is_linked: false, covers_everyone: false }
      is_free = not desk.is_linked or desk.published.all(it => it.kind is :whole)
      move_on(edit desk, next, is_free, () => unlink_part(clients.admin, clients.count_ids[1]))
    }
    :set_covering(covers_everyone) => {
      if not desk.is_linked { return }
      next = Desk { ..desk, covers_everyone }
      move_on(
        edit desk,
        next,
        true,
        () => set_covering(clients.admin, clients.count_ids[0], covers_everyone: covers_everyone),
      )
    }
    :set_minimum(minimum) => {
      desk.minimum = clients.admin.send(Server.city.set_minimum(Edit.of(desk.minimum, minimum)))
      expect desk.minimum == minimum
    }
    :crash => {
      kill()
      start([])
    }
  }
}

fn check_screens(desk: Desk, clients: Clients) {
  shown = anonymous().send(Server.answers.list()).reversed()
  expect shown.map(it => Published {
    kind: kind_of(it.title),
    area: it.area,
    people: it.people,
    minimum: it.minimum,
  }) == desk.published

  for person in Person.all {
    own = clients.people[Int(person)].send(Server.requests.mine()).reversed()
    expect own.map(it => Asked {
      id: it.standing.id,
      person,
      kind: kind_of(it.title),
      area: it.standing.area,
      status: it.standing.status,
    }) == desk.asked.filter(it => it.person == person)

    expect own.all(
      it => it.people
        == if it.standing.status is :answered(_) {
          some(desk.people_in(kind_of(it.title), it.standing.area))
        } else {
          none
        }
    )
  }
}

fn compare(steps: [Step]) {
  play(() => {
    (admin, count_id) = open_desk()
    count_ids: List<Text> = [count_id, add_count(admin, "Under 65", [35, 3, 12, 0])]
    clients = Clients { admin, people: [joined("ann"), joined("bo")], count_ids }
    var desk = Desk {}
    for step in steps {
      take_step(edit desk, clients, step)
      check_screens(desk, clients)
    }
  })
}

test "the server agrees with a plain desk" (steps: Steps) with scenarios {
  set_time_limit(5m)
  compare(steps)
}

// Generated steps seldom line up like this.
test "they agree when a total is released while an offer is out, and the minimum then falls"
    with scenarios {
  compare([
    :ask(:ann, 0b0001),
    :offer(0, 0b0010),
    :ask_and_release(:bo, 0b0001),
    :accept(1),
    :ask_and_release(:ann, 0b0011),
    :set_minimum(3),
    :crash,
    :release(0),
  ])
}

test "they agree when an offered area has been asked for too, by the same person or another"
    with scenarios {
  compare([:ask(:ann, 0b0001), :offer(0, 0b0010), :ask(each(:ann, :bo), 0b0011), :accept(1)])
}

test "they agree when counts are linked between releases of each" with scenarios {
  (first, second) = each((Kind.whole, Kind.part), (Kind.part, Kind.whole))
  compare([
    :turn_to(first),
    :ask_and_release(:ann, 0b0011),
    :turn_to(second),
    :ask(:bo, 0b0010),
    :link,
    :offer(0, 0b0001),
    :ask_and_release(:ann, 0b0011),
    :set_covering(true),
    :enter(3, 11),
    :unlink,
    :release(0),
  ])
}

test "they agree on a batch, whatever happens while its confirmation is open" with scenarios {
  meanwhile: Step = each(:crash, :withdraw(3), :enter(3, 11), :set_minimum(30), :link, :release(2))
  compare([
    :ask(:ann, 0b0001),
    :ask(:bo, 0b0011),
    :ask(:bo, 0b0100),
    :turn_to(:part),
    :ask(:ann, 0b0001),
    :tick_all,
    meanwhile,
    :confirm,
    :confirm,
  ])
}

test "they agree when a figure is marked as wrong under a confirmation" with scenarios {
  compare([
    :ask_and_release(:ann, 0b0001),
    :ask(:ann, 0b0101),
    :tick_all,
    :set_wrong(1, true),
    :set_wrong(3, true),
    :crash,
    :confirm,
    :tick_all,
    each(:release(0), :set_wrong(1, false)),
    :tick_all,
    :confirm,
  ])
}
