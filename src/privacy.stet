// Proves that requesters and visitors learn nothing of what others have asked, or of the secrets,
// which are the figures, their marks and the breakdowns. Each proof runs the real exports on two
// desks that differ only in those, and compares what comes out. A warning is worked out from the
// secrets, so it can't show either. Nothing calls this.
import calls { Seen }
import server/backend { Staff, Tx, User }
import server/http
import ../share/area { Area }
import ../share/status { Reason, Standing }
import ./access
import ./account { Me }
import ./answers { Answer }
import ./batch { Preview }
import ./city { City }
import ./counts { ListedCount }
import ./decisions { Proposal }
import ./equations { Effort }
import ./requests { OwnRequest }
import ./roles { Role }
import ./saved_request { Purpose }
import ./state { State }

// A refusal could give a figure away too, so those are compared as well.
type Outcome<T, E> = replied(T) | refused(E)

fn outcome<T, E>(call: fn() -> T fails E) -> Outcome<T, E> {
  :replied(call() catch failure { return :refused(failure) })
}

// ## What they read

// Every query that doesn't take `Staff`, with its arguments. Add a case for each new one.
pub type Read =
  | me
  | my_name
  | answers
  | answer(Int)
  | spreadsheet
  | city
  | counts
  | own_requests
  | own_request(Text)

type Reply =
  | me(Me?)
  | text(Text)
  | answers(List<Answer>)
  | answer(Answer)
  | file(http.Response)
  | city(City)
  | counts(List<ListedCount>)
  | own_requests(List<OwnRequest>)
  | own_request(OwnRequest)
  | done

// `user` is none for a visitor, whom the server turns away before an export that needs one.
fn reply_to(db: State, user: User?, query: Read) -> Reply {
  match (query, user) {
    (:me, _) => :me(account.me(user, db))
    (:answers, _) => :answers(answers.list(user, db))
    (:answer(number), _) => :answer(answers.one(user, db, number))
    (:spreadsheet, _) => :file(answers.spreadsheet(db))
    (:city, _) => :city(city.overview(user, db))
    (:counts, _) => :counts(counts.list(user, db))
    (:my_name, some(member)) => :text(account.my_name(member, db))
    (:own_requests, some(member)) => :own_requests(requests.mine(member, db))
    (:own_request(id), some(member)) => :own_request(requests.one(member, db, id))
    (:my_name | :own_requests | :own_request(_), none) => :done
  }
}

pub fn secrets_change_no_reply(db: State, other: State, user: User?, query: Read) -> ProofOnly<Bool>
    fails nothing {
  claim result

  reply = outcome(() => reply_to(db, user, query))
  other_reply = outcome(() => reply_to(other, user, query))
  proof_only(if db.differs_only_in_secrets(other) { identical(reply, other_reply) })
}

// ## What they do

// Every mutation that's given the State and doesn't take `Staff`. Add a case for each new one.
pub type Write = ask(Text, Area, Purpose) | accept(Seen<Standing>) | withdraw(Seen<Standing>)

fn make(edit db: State, edit tx: Tx, user: User, write: Write) -> Reply {
  match write {
    :ask(count_id, area, purpose) =>
      :text(requests.ask(user, edit db, edit tx, count_id, area, purpose))
    :accept(seen) => {
      requests.accept(user, edit db, edit tx, seen)
      :done
    }
    :withdraw(seen) => {
      requests.withdraw(user, edit db, edit tx, seen)
      :done
    }
  }
}

// The desks still differ only in secrets afterwards, so this holds for any series of calls.
pub fn secrets_change_no_write(
  edit db: State,
  edit other: State,
  edit tx: Tx,
  edit other_tx: Tx,
  user: User,
  write: Write,
) -> ProofOnly<Bool> fails nothing {
  claim result

  spec were_alike = db.differs_only_in_secrets(other) and identical(tx, other_tx)
  reply = outcome(() => make(edit db, edit tx, user, write))
  other_reply = outcome(() => make(edit other, edit other_tx, user, write))
  proof_only(
    if were_alike {
      identical(reply, other_reply)
        and db.differs_only_in_secrets(other)
        and identical(tx, other_tx)
    }
  )
}

// ## What analysts decide
// Which decision an analyst can make does depend on the figures. But one that's made on both desks
// leaves them alike, so it has saved no secret where others could read it, as in a request's
// history.

// The two desks have the same total for the area, since that's in the Proposal.
pub fn releasing_copies_only_the_total(
  edit db: State,
  edit other: State,
  edit tx: Tx,
  edit other_tx: Tx,
  analyst: Staff,
  seen: Seen<Proposal>,
) -> ProofOnly<Bool> fails nothing {
  claim result

  spec were_alike = db.differs_only_in_secrets(other) and identical(tx, other_tx)
  number = decisions.release(analyst, edit db, edit tx, seen) catch _ { return proof_only(true) }
  other_number = decisions.release(analyst, edit other, edit other_tx, seen) catch _ {
    return proof_only(true)
  }

  proof maps_go_by_entries()
  prove if were_alike { number == other_number }
  prove if were_alike {
    identical(db.releases.row(number), other.releases.row(number))
  }

  prove if were_alike {
    identical(db.snapshots.row(number), other.snapshots.row(number))
  }

  prove if were_alike { identical(db.releases, other.releases) }
  prove if were_alike { identical(db.snapshots, other.snapshots) }
  prove if were_alike { identical(db.requests, other.requests) }
  proof_only(if were_alike { db.differs_only_in_secrets(other) })
}

// A batch is a series of these, and one that's refused changes nothing.
pub fn releasing_in_a_batch_copies_only_the_total(
  edit db: State,
  edit other: State,
  edit tx: Tx,
  edit other_tx: Tx,
  analyst: Staff,
  preview: Preview,
  edit effort: Effort,
) -> ProofOnly<Bool> fails nothing {
  claim result

  spec were_alike = db.differs_only_in_secrets(other) and identical(tx, other_tx)
  spec (number, earlier, other_earlier) = (db.releases.size() + 1, db.releases, other.releases)
  _ = batch.release_one(analyst, edit db, edit tx, preview, edit effort) catch _ {
    return proof_only(true)
  }

  _ = batch.release_one(analyst, edit other, edit other_tx, preview, edit effort) catch _ {
    return proof_only(true)
  }

  proof maps_go_by_entries()
  prove db.releases.differs_only_at(earlier, number)
  prove if were_alike { other.releases.differs_only_at(other_earlier, number) }
  prove if were_alike {
    identical(db.releases.row(number), other.releases.row(number))
  }

  prove if were_alike {
    identical(db.snapshots.row(number), other.snapshots.row(number))
  }

  prove if were_alike { identical(db.releases, other.releases) }
  prove if were_alike { identical(db.snapshots, other.snapshots) }
  prove if were_alike { identical(db.requests, other.requests) }
  proof_only(if were_alike { db.differs_only_in_secrets(other) })
}

pub type TurnDown = refuse(Seen<Standing>, Reason) | offer(Seen<Standing>, Area)

fn turn_down(edit db: State, edit tx: Tx, analyst: Staff, how: TurnDown) {
  match how {
    :refuse(seen, reason) => decisions.refuse(analyst, edit db, edit tx, seen, reason)
    :offer(seen, wider) => decisions.offer(analyst, edit db, edit tx, seen, wider)
  }
}

pub fn turning_down_copies_no_secret(
  edit db: State,
  edit other: State,
  edit tx: Tx,
  edit other_tx: Tx,
  analyst: Staff,
  how: TurnDown,
) -> ProofOnly<Bool> fails nothing {
  claim result

  spec were_alike = db.differs_only_in_secrets(other) and identical(tx, other_tx)
  turn_down(edit db, edit tx, analyst, how) catch _ { return proof_only(true) }
  turn_down(edit other, edit other_tx, analyst, how) catch _ { return proof_only(true) }
  proof_only(if were_alike { db.differs_only_in_secrets(other) })
}

// ## Other people's requests

// Whether the user isn't an analyst, and the desks differ only in what others have asked.
fn differ_only_for_others(db: State, other: State, user: User?) -> ProofOnly<Bool> {
  member = user else return proof_only(db.differs_only_in_requests(other))

  // The lists follow from the rows, but a proof can't compare walks of two tables' indexes.
  (own, other_own) = (access.own_requests(db, member), access.own_requests(other, member))
  proof_only(
    member.role < Role.analyst.rank()
      and db.differs_only_in_requests(other)
      and identical(own, other_own)
      and every id: Text {
        (row, other_row) = (db.requests.row(id), other.requests.row(id))
        if row?.requester_id == member.id or other_row?.requester_id == member.id {
          identical(row, other_row)
        }
      }
  )
}

pub fn others_requests_change_no_reply(
  db: State,
  other: State,
  user: User?,
  query: Read,
) -> ProofOnly<Bool> fails nothing {
  claim result

  are_alike = differ_only_for_others(db, other, user)
  reply = outcome(() => reply_to(db, user, query))
  other_reply = outcome(() => reply_to(other, user, query))
  proof_only(if are_alike { identical(reply, other_reply) })
}

// So nobody can find a rival's request by asking for the same total, or by guessing its id.
pub fn others_requests_refuse_no_write(
  edit db: State,
  edit other: State,
  edit tx: Tx,
  edit other_tx: Tx,
  user: User,
  write: Write,
) -> ProofOnly<Bool> fails nothing {
  claim result

  are_alike = differ_only_for_others(db, other, user)
  spec is_same_change = identical(tx, other_tx)
  reply = outcome(() => make(edit db, edit tx, user, write))
  other_reply = outcome(() => make(edit other, edit other_tx, user, write))
  proof_only(if are_alike and is_same_change { identical(reply, other_reply) })
}
