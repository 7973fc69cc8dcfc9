// The small group that's left when one total is subtracted from another, as an analyst is shown it.
// The two are of one count, or they're a whole's and its part's. A gap is what blocks a total.
import ../share/area { Area }
import ./counts
import ./disclosure { Total }
import ./saved_breakdown { Breakdown }
import ./small_group { Numbered, Share, Term }
import ./state { State }

// The `terms` leave the `people` in `area`. Between a whole and its part, they're only those of the
// area's people `who` it lists.
pub data Gap { terms: List<Term>, people: Int, area: Area, who: List<Share> = [] }

// ## Within a count

// Returns none if the total may be public beside the release.
pub fn beside(total: Total, earlier: Numbered, minimum: Int) -> Gap? {
  claim (result is not none) == disclosure.are_too_close(total, earlier.total, minimum)

  if not disclosure.are_too_close(total, earlier.total, minimum) { return none }
  is_around = total.area.has_all(earlier.total.area)
  sign = if is_around { 1 } else { -1 }
  this = Term { number: none, sign, people: total.people }
  other = Term { number: earlier.number, sign: -sign, people: earlier.total.people }
  (own, theirs) = (total.area, earlier.total.area)
  Gap {
    terms: if is_around { [this, other] } else { [other, this] },
    people: (total.people - earlier.total.people).abs(),
    area: if is_around { own.difference(theirs) } else { theirs.difference(own) },
  }
}

// ## Between a whole and its part

// A total, with its count's title. `number` is none for one that hasn't been released.
pub data Titled { number: Int?, title: Text, total: Total }

fn releases_of(db: State, count_id: Str) -> List<Titled> {
  title = counts.title_of(db, count_id)
  db.releases_of(count_id)
    .map(((number, release)) => Titled { number, title, total: release.total })
}

// Returns none if the two may both be public.
fn between(whole: Titled, part: Titled, minimum: Int) -> Gap? {
  claim (result is not none) == disclosure.leaves_too_few(whole.total, part.total, minimum)

  if not disclosure.leaves_too_few(whole.total, part.total, minimum) { return none }
  who = [
    Share { who: :outside(whole.title, part.title), area: part.total.area },
    Share { who: :count(whole.title), area: whole.total.area.difference(part.total.area) },
  ]

  Gap {
    terms: [whole.term(1), part.term(-1)],
    people: whole.total.people - part.total.people,
    area: whole.total.area,
    who: who.filter(share => not share.area.is_empty()),
  }
}

fn Titled.term(self, sign: Int) -> Term {
  Term { number: @number, title: @title, sign, people: @total.people }
}

// Counts that already have releases can be linked. These are the pairs of them, one of which is
// this count's, that today's minimum would block.
pub fn already_public(db: State, all: [Breakdown], count_id: Str) -> List<Gap> {
  linked = Linked(db, all, count_id)
  releases_of(db, count_id).flat_map(own => linked.gaps(own, db.minimum))
}

// The releases that a count's totals are set beside: its whole's, and its parts'.
pub data Linked { whole: List<Titled> = [], parts: List<Titled> = [] }

pub fn Linked.new(db: State, all: [Breakdown], count_id: Str) -> Linked {
  whole = saved_breakdown.with_part(all, count_id).map(it => releases_of(db, it.whole_id))
  part_ids = all.filter(it => it.whole_id == count_id).flat_map(it => it.part_ids)
  Linked { whole: whole else [], parts: part_ids.flat_map(id => releases_of(db, id)) }
}

pub fn Linked.allows(self, total: Total, minimum: Int) -> Bool {
  @whole.all(whole => not disclosure.leaves_too_few(whole.total, total, minimum))
    and @parts.all(part => not disclosure.leaves_too_few(total, part.total, minimum))
}

pub fn Linked.gaps(self, own: Titled, minimum: Int) -> List<Gap> {
  claim result.is_empty() == @allows(own.total, minimum)

  @whole.filter_map(whole => between(whole, own, minimum))
    + @parts.filter_map(part => between(own, part, minimum))
}

// How many of them a reader could subtract from this area's total, or subtract it from.
pub fn Linked.compared_with(self, area: Area) -> Int {
  @whole.count(it => it.total.area.has_all(area)) + @parts.count(it => area.has_all(it.total.area))
}
