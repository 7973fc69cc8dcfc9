// A request as it's saved, and the ways in which one may change.
import calls
import server/saved_state { Tx }
import server/store
import ../share/area { Area }
import ../share/status { Standing, Status }

pub type Purpose = Text where it.char_count() <= 500, "Keep this to 500 characters."

pub data Step { at: Moment, user_id: Text, status: Status, area: Area }

// `area` is the one that was asked for, until the requester accepts a wider one. `history` has each
// status that it has had, starting with the first.
pub data Request {
  requester_id: Text,
  count_id: Text,
  area: Area,
  purpose: Purpose,
  asked_at: Moment,
  status: Status = :waiting,
  history: List<Step> = [],
}

pub type Requests = store.Table<Text, Request, store.InMemory, RequestIndexes>

pub data RequestIndexes {
  requester: store.Index<Text>,
  open_for_count: store.Index<Text>,
  stage: store.Index<Text>,
}

pub RequestIndexes is store.Indexes<Text, Request> {
  fn add_keys(edit self, _id: Text, request: Request) {
    @requester.add(request.requester_id)
    @stage.add(request.status.stage().name)
    if request.status.is_open() { @open_for_count.add(request.count_id) }
  }
}

pub fn Request.new(tx: Tx, count_id: Str, area: Area, purpose: Purpose) -> Request {
  history = [Step { at: tx.now, user_id: tx.user_id, status: :waiting, area }]
  Request { requester_id: tx.user_id, count_id, area, purpose, asked_at: tx.now, history }
}

pub fn Request.standing(self, id: Str) -> Standing { Standing { id, area: @area, status: @status } }

pub fn Request.is_waiting_for(self, count_id: Str, area: Area) -> Bool {
  @status.is_open() and @count_id == count_id and @area == area
}

// A request is kept for good, so this limits what someone can save in a day by themselves. Those
// that an analyst has replied to don't count, or it would hold up a journalist with much to ask.
pub const most_unattended_requests = 30

// Whether it was asked in the last day, and no analyst has replied to it.
pub fn Request.is_unattended(self, now: Moment) -> Bool {
  now - @asked_at < 24h and @history.all(step => step.status is :waiting | :withdrawn)
}

pub fn Request.check_open(self) {
  match @status {
    :waiting | :offered(_) => {}
    :answered(_) => fail calls.invalid("That request has already been answered.")
    :refused(_) => fail calls.invalid("That request has already been refused.")
    :withdrawn => fail calls.invalid("That request has been withdrawn.")
  }
}

pub fn Request.move_to(edit self, tx: Tx, status: Status) {
  @status = status
  @history.push(Step { at: tx.now, user_id: tx.user_id, status, area: @area })
}

// Whether the neighborhood is in any area that was asked for or offered.
pub fn Request.mentions(self, neighborhood_id: Int) -> Bool {
  @area.has(neighborhood_id)
    or @history.any(step => step.status is :offered(wider) and wider.has(neighborhood_id))
}

// Whether it was the requester who did all that only they may: asking, withdrawing, and accepting
// another area. `earlier` is none for a new request.
pub fn Request.is_as_requester_chose(self, earlier: Request?, user_id: Str) -> Bool {
  is_theirs = @requester_id == user_id
  was = earlier else return is_theirs and @status is :waiting
  is_same_question = @requester_id == was.requester_id and @count_id == was.count_id
  is_accepted = is_theirs and was.status == :offered(@area)
  is_same_question
    and (@area == was.area or is_accepted)
    and (@status is not :withdrawn or is_theirs)
}
