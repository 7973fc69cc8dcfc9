// Whether a total may be published. These are plain functions, which know nothing of the store or
// of who is asking.
import ../share/area { Area }

pub type People = Int where 0 <= it <= 100_000_000, "Enter a whole number of people."

// One count's confidential figures, by neighborhood. One that hasn't been entered isn't there.
pub type Figures = Map<Int, People>

// How many people there are in an area.
pub data Total { area: Area, people: Size }

pub fn people_in(figures: Figures, area: Area) -> Int {
  figures.keys().sum(id => if area.has(id) { figures.get(id) else 0 } else { 0 })
}

// Returns none if a figure is missing, since taking it as zero would publish a wrong total.
pub fn total_for(figures: Figures, area: Area) -> Total? {
  claim (result is none) == (any id in area { not figures.has(id) })
  claim if result is some(total) {
    identical(total.area, area) and total.people == people_in(figures, area)
  }

  if area.any(id => not figures.has(id)) { return none }
  Total { area, people: people_in(figures, area) }
}

// Whether one area contains the other, and subtracting their totals leaves too few people.
pub fn are_too_close(a: Total, b: Total, minimum: Int) -> Bool {
  (a.people - b.people).abs() < minimum and (a.area.has_all(b.area) or b.area.has_all(a.area))
}

pub fn is_safe(total: Total, released: [Total], minimum: Int) -> Bool {
  total.people >= minimum and released.all(earlier => not are_too_close(total, earlier, minimum))
}

// ## What that protects
// These are worded by the people who could be picked out, and not by the totals.

// The people who live in `outer` but not in `inner`.
spec fn people_between(figures: Figures, outer: Area, inner: Area) -> Int {
  figures.keys()
    .sum(id => if outer.has(id) and not inner.has(id) { figures.get(id) else 0 } else { 0 })
}

// Whether someone who knows the totals of both areas could single out too small a group.
spec fn singles_out(figures: Figures, outer: Area, inner: Area, minimum: Int) -> Bool {
  (every id in inner { outer.has(id) }) and people_between(figures, outer, inner) < minimum
}

// A total is allowed exactly when it's large enough, and it singles nobody out when it's set beside
// any one release. So nothing harmful gets through, and nothing else is blocked.
pub proof fn blocks_just_what_exposes(
  figures: Figures,
  total: Total,
  released: [Total],
  minimum: Int,
) {
  require total.people == people_in(figures, total.area)
  require every earlier in released { earlier.people == people_in(figures, earlier.area) }
  claim is_safe(total, released, minimum)
    == (people_in(figures, total.area) >= minimum and every earlier in released {
      not singles_out(figures, total.area, earlier.area, minimum)
        and not singles_out(figures, earlier.area, total.area, minimum)
    })

  prove every earlier in released {
    are_too_close(total, earlier, minimum)
      == (singles_out(figures, total.area, earlier.area, minimum)
        or singles_out(figures, earlier.area, total.area, minimum))
  } by {
    subtracting_leaves_the_rest(figures, total.area, earlier.area)
    subtracting_leaves_the_rest(figures, earlier.area, total.area)
  }
}

proof fn subtracting_leaves_the_rest(figures: Figures, outer: Area, inner: Area) {
  claim people_between(figures, outer, inner) >= 0
  claim if every id in inner { outer.has(id) } {
    people_in(figures, outer) - people_in(figures, inner) == people_between(figures, outer, inner)
  }
}
