// Lemmas about adding up figures.
part of disclosure

proof fn subtracting_leaves_the_rest(figures: Figures, outer: Area, inner: Area) {
  claim people_between(figures, outer, inner) >= 0
  claim if every id in inner { outer.has(id) } {
    people_in(figures, outer) - people_in(figures, inner) == people_between(figures, outer, inner)
  }
}

// A figure outside an area makes no difference to its total, and nor does the figures' order.
pub proof fn others_are_ignored(was: Figures, now: Figures, area: Area) {
  require every id in area { was.get(id) == now.get(id) }
  claim people_in(was, area) == people_in(now, area)

  sums_by_area(was, area, area.keys())
  sums_by_area(now, area, area.keys())
}

proof fn sums_by_area(figures: Figures, area: Area, ids: [Int]) {
  require identical(ids, area.keys()[..])
  claim people_in(figures, area) == ids.sum(id => figures.get(id) else 0)

  sums_by_ids(figures, ids)
}

spec fn has_no_repeats(ids: [Int]) -> Bool {
  every i in 0..ids.size {
    every j in 0..i { ids[i] != ids[j] }
  }
}

// Walking the figures to find some ids gives the same sum as walking the ids.
proof fn sums_by_ids(figures: Figures, ids: [Int]) {
  require has_no_repeats(ids)
  claim figures.keys().sum(id => if ids.has(id) { figures.get(id) else 0 } else { 0 })
    == ids.sum(id => figures.get(id) else 0)

  last = ids.last() else return
  rest = ids[..ids.size - 1]
  sums_by_ids(figures, rest)
  prove not rest.has(last)
  prove every id: Int { ids.has(id) == (rest.has(id) or id == last) }
  adds_one_id(figures, figures.keys(), rest, ids, last)
}

proof fn adds_one_id(figures: Figures, keys: [Int], rest: [Int], ids: [Int], last: Int) {
  require has_no_repeats(keys) and not rest.has(last)
  require every id: Int { ids.has(id) == (rest.has(id) or id == last) }
  claim keys.sum(id => if ids.has(id) { figures.get(id) else 0 } else { 0 })
    == keys.sum(id => if rest.has(id) { figures.get(id) else 0 } else { 0 })
      + (if keys.has(last) { figures.get(last) else 0 } else { 0 })

  if keys.size > 0 { adds_one_id(figures, keys[..keys.size - 1], rest, ids, last) }
}
