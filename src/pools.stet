// Groups that are in just the same totals can't be told apart, so they have the same ceiling. A
// breakdown has many such, and the search is far quicker if one of them stands in for the others.
import ./ceilings { Ceilings, Lowered, lowers_none }
import ./disclosure { Figures, Total }
import ./equations { Amounts, Effort, Sizes }
import ./evidence { caps, is_capped, times_counted }

// For each group that's in a total, the one that stands in for it.
type StandIns = Map<Int, Int>

// The ceilings of the stand-ins, each of which has all of its pool's people.
pub type Pools {
  pub readonly released: List<Total>,
  pub readonly minimum: Int,
  stand_ins: StandIns,
  ceilings: Ceilings,
}
  claim @ceilings.minimum == @minimum and are_narrowed(@released, @ceilings.released, @stand_ins)

// The totals that are `coming` keep pools apart too, and only they can be asked about.
pub fn Pools.new(
  figures: Figures,
  released: [Total],
  coming: [Total],
  minimum: Int,
  edit effort: Effort,
) -> Pools {
  claim if succeeds {
    identical(result.released[..], released) and result.minimum == minimum
  }

  stand_ins = stand_ins_for(released + coming)
  var pooled: Sizes = Map()
  for id, stand_in in stand_ins {
    pooled[stand_in] = (pooled.get(stand_in) else 0) + figures[id]
  }

  totals = released.map(total => narrowed(total, stand_ins))
  Pools { released, minimum, stand_ins, ceilings: Ceilings(pooled, totals, minimum, edit effort) }
}

fn stand_ins_for(totals: [Total]) -> StandIns {
  var positions = Map<Int, List<Int>>()
  var first_in = Map<List<Int>, Int>()
  var stand_ins: StandIns = Map()
  for at, total in totals {
    for id in total.area { positions.get_or_insert(id, []).push(at) }
  }

  for id, its in positions { stand_ins[id] = first_in.get_or_insert(its, id) }
  stand_ins
}

fn narrowed(total: Total, stand_ins: StandIns) -> Total {
  claim is_narrowed(total, result, stand_ins)

  area = total.area.filter(id => stand_ins.get(id) == id)
  if not (total.area.all(id => stand_ins.has(id))
      and stand_ins.all((id, it) => total.area.has(id) == area.has(it))) {
    panic("a total has all of a pool or none of it")
  }

  Total { area, people: total.people }
}

// As `Ceilings.lowered_by`, with one group from each pool. Its sum counts the others as often.
pub fn Pools.lowered_by(
  self,
  total: Total,
  is_one_enough: Bool,
  edit effort: Effort,
) -> List<Lowered> {
  claim if succeeds and result.is_empty() { lowers_none(@released, total, @minimum) }

  narrow = narrowed(total, @stand_ins)
  found = @ceilings.lowered_by(narrow, is_one_enough, edit effort)
  proof if found.is_empty() {
    lowers_none_either(@released, @ceilings.released, total, narrow, @stand_ins, @minimum)
  }

  totals = @released + [total]
  found.map(it => Lowered { id: it.id, sum: ceilings.sum_for(totals, it.sum.multiples) })
}

// ## Why that loses nothing

// Whether the second total has just the stand-ins of the first one's groups.
spec fn is_narrowed(total: Total, narrow: Total, stand_ins: StandIns) -> Bool {
  narrow.people == total.people and every id: Int {
    narrow.area.has(id) == (total.area.has(id) and stand_ins.get(id) == id)
      and total.area.has(id) == (stand_ins.get(id) is some(it) and narrow.area.has(it))
  }
}

spec fn are_narrowed(totals: [Total], narrow: [Total], stand_ins: StandIns) -> Bool {
  narrow.size == totals.size
    and every at in 0..totals.size { is_narrowed(totals[at], narrow[at], stand_ins) }
}

proof fn counts_alike(
  totals: [Total],
  narrow: [Total],
  stand_ins: StandIns,
  multiples: Amounts,
  id: Int,
) {
  require are_narrowed(totals, narrow, stand_ins)
  claim times_counted(totals, multiples, id)
    == if stand_ins.get(id) is some(it) { times_counted(narrow, multiples, it) } else { 0 }
  claim times_counted(narrow, multiples, id)
    == if stand_ins.get(id) == id { times_counted(totals, multiples, id) } else { 0 }
}

proof fn caps_alike(
  totals: [Total],
  narrow: [Total],
  stand_ins: StandIns,
  multiples: Amounts,
  id: Int,
  most: Int,
) {
  require are_narrowed(totals, narrow, stand_ins)
  claim caps(totals, multiples, id, most)
    == (stand_ins.get(id) is some(it) and caps(narrow, multiples, it, most))

  prove evidence.value_of(totals, multiples) == evidence.value_of(narrow, multiples)

  counts_alike(totals, narrow, stand_ins, multiples, id)
  if every other: Int { times_counted(totals, multiples, other) >= 0 } {
    prove every other: Int { times_counted(narrow, multiples, other) >= 0 } by {
      counts_alike(totals, narrow, stand_ins, multiples, other)
    }
  }

  if every other: Int { times_counted(narrow, multiples, other) >= 0 } {
    prove every other: Int { times_counted(totals, multiples, other) >= 0 } by {
      counts_alike(totals, narrow, stand_ins, multiples, other)
    }
  }
}

// A group has just the ceilings that its stand-in has.
proof fn capped_alike(totals: [Total], narrow: [Total], stand_ins: StandIns, id: Int, most: Int) {
  require are_narrowed(totals, narrow, stand_ins)
  claim is_capped(totals, id, most)
    == (stand_ins.get(id) is some(it) and is_capped(narrow, it, most))

  prove every multiples: Amounts {
    caps(totals, multiples, id, most)
      == (stand_ins.get(id) is some(it) and caps(narrow, multiples, it, most))
  } by {
    caps_alike(totals, narrow, stand_ins, multiples, id, most)
  }
}

proof fn lowers_none_either(
  released: [Total],
  narrow_released: [Total],
  total: Total,
  narrow: Total,
  stand_ins: StandIns,
  minimum: Int,
) {
  require are_narrowed(released, narrow_released, stand_ins)
    and is_narrowed(total, narrow, stand_ins)
  require lowers_none(narrow_released, narrow, minimum)
  claim lowers_none(released, total, minimum)

  prove every id: Int {
    every most in 0..minimum {
      if is_capped(released + [total], id, most) { is_capped(released, id, most) }
    }
  } by {
    capped_alike(released, narrow_released, stand_ins, id, most)
    capped_alike(released + [total], narrow_released + [narrow], stand_ins, id, most)
  }
}
