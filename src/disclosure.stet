// Whether a total may be published. These are plain functions, which know nothing of the store or
// of who is asking.
part sums

import ../share/area { Area }

pub type People = Int where 0 <= it <= 100_000_000, "Enter a whole number of people."

// One count's confidential figures, by neighborhood. One that hasn't been entered isn't there.
pub type Figures = Map<Int, People>

// How many people there are in an area.
pub data Total { area: Area, people: Size }

pub fn people_in(figures: Figures, area: Area) -> Int {
  figures.keys().sum(id => if area.has(id) { figures.get(id) else 0 } else { 0 })
}

// Returns none if a figure is missing, since taking it as zero would publish a wrong total.
pub fn total_for(figures: Figures, area: Area) -> Total? {
  claim (result is none) == (any id in area { not figures.has(id) })
  claim if result is some(total) {
    identical(total.area, area) and total.people == people_in(figures, area)
  }

  if area.any(id => not figures.has(id)) { return none }
  Total { area, people: people_in(figures, area) }
}

// Whether one area contains the other, and subtracting their totals leaves too few people.
pub fn are_too_close(a: Total, b: Total, minimum: Int) -> Bool {
  (a.people - b.people).abs() < minimum and (a.area.has_all(b.area) or b.area.has_all(a.area))
}

// Whether a part's total can be subtracted from its whole's, and that leaves too few people.
pub fn leaves_too_few(whole: Total, part: Total, minimum: Int) -> Bool {
  whole.people - part.people < minimum and whole.area.has_all(part.area)
}

pub fn is_safe(total: Total, released: [Total], minimum: Int) -> Bool {
  total.people >= minimum and released.all(earlier => not are_too_close(total, earlier, minimum))
}

// ## What that protects
// These are worded by the people who could be picked out, and not by the totals.

// Whether the total is the sum of its area's figures, with none missing.
pub spec fn adds_up(figures: Figures, total: Total) -> Bool {
  (every id in total.area { figures.has(id) }) and total.people == people_in(figures, total.area)
}

// The people who live in `outer` but not in `inner`.
spec fn people_between(figures: Figures, outer: Area, inner: Area) -> Int {
  figures.keys()
    .sum(id => if outer.has(id) and not inner.has(id) { figures.get(id) else 0 } else { 0 })
}

// Whether someone who knows the totals of both areas could single out too small a group.
pub spec fn singles_out(figures: Figures, outer: Area, inner: Area, minimum: Int) -> Bool {
  (every id in inner { outer.has(id) }) and people_between(figures, outer, inner) < minimum
}

// A total is allowed exactly when it's large enough, and it singles nobody out when it's set beside
// any one release. So nothing harmful gets through, and nothing else is blocked.
pub proof fn blocks_just_what_exposes(
  figures: Figures,
  total: Total,
  released: [Total],
  minimum: Int,
) {
  require total.people == people_in(figures, total.area)
  require every earlier in released { earlier.people == people_in(figures, earlier.area) }
  claim is_safe(total, released, minimum)
    == (people_in(figures, total.area) >= minimum and every earlier in released {
      not singles_out(figures, total.area, earlier.area, minimum)
        and not singles_out(figures, earlier.area, total.area, minimum)
    })

  prove every earlier in released {
    are_too_close(total, earlier, minimum)
      == (singles_out(figures, total.area, earlier.area, minimum)
        or singles_out(figures, earlier.area, total.area, minimum))
  } by {
    close_totals_single_out(figures, total, earlier, minimum)
  }
}

pub proof fn close_totals_single_out(figures: Figures, a: Total, b: Total, minimum: Int) {
  require a.people == people_in(figures, a.area) and b.people == people_in(figures, b.area)
  claim are_too_close(a, b, minimum)
    == (singles_out(figures, a.area, b.area, minimum)
      or singles_out(figures, b.area, a.area, minimum))

  subtracting_leaves_the_rest(figures, a.area, b.area)
  subtracting_leaves_the_rest(figures, b.area, a.area)
}
