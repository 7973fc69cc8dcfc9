// Where a request stands. Its requester sees all of this.
import ./area { Area }

// A refusal is one of these, and never the analyst's own words, so a figure can't slip into it.
// There's one reason for privacy, whichever check it was that failed.
pub table Reason | label: Str            | explanation: Str {
  privacy        | "Privacy"             | "We can't publish this total while protecting the privacy of the people it counts."
  not_held       | "We don't hold it"    | "We don't hold figures for all of this area."
  wrong_count    | "Not the right count" | "This count doesn't answer the question that you described."
}

// `offered` has a wider area for the requester to accept, and `answered` has a release's number.
pub type Status = waiting | offered(Area) | answered(Int) | refused(Reason) | withdrawn

pub fn Status.is_open(self) -> Bool { self is :waiting | :offered(_) }

// The desk's tabs.
pub type Stage = to_decide | offered | closed

pub table Status.stage(self) -> Stage {
  :waiting    => :to_decide
  :offered(_) => :offered
  else        => :closed
}

// A request as someone saw it when they pressed a button. If it has moved on since, they're told.
pub data Standing { key id: Text, area: Area, status: Status }

// The neighborhoods that an open offer would add.
pub fn Standing.offered_extra(self) -> Area {
  if @status is :offered(wider) { wider.difference(@area) } else { Set() }
}

// One line of a request's history, with the area as it was then. Only analysts are told who it's
// `by`.
pub data Update { at: Moment, status: Status, area: Area, by: Text? = none }
