// Groups that are in just the same totals can't be told apart, so they have the same ceiling. A
// breakdown has many such, and the search is far quicker if one of them stands in for the others.
import ./ceilings { Ceilings, Lowered, lowers_none }
import ./disclosure { Figures, Total }
import ./equations { Effort, Sizes }
import ./evidence

// For each group that's in a total, the one that stands in for it.
type StandIns = Map<Int, Int>

// The ceilings of the stand-ins, each of which has all of its pool's people.
pub type Pools { pub readonly released: List<Total>, stand_ins: StandIns, ceilings: Ceilings }

// The totals that are `coming` keep pools apart too, and only they can be asked about.
pub fn Pools.new(
  figures: Figures,
  released: [Total],
  coming: [Total],
  minimum: Int,
  edit effort: Effort,
) -> Pools {
  stand_ins = stand_ins_for(released + coming)
  var pooled: Sizes = Map()
  for id, stand_in in stand_ins {
    pooled[stand_in] = (pooled.get(stand_in) else 0) + figures[id]
  }

  totals = released.map(total => narrowed(total, stand_ins))
  Pools { released, stand_ins, ceilings: Ceilings(pooled, totals, minimum, edit effort) }
}

fn stand_ins_for(totals: [Total]) -> StandIns {
  var positions = Map<Int, List<Int>>()
  var first_in = Map<List<Int>, Int>()
  var stand_ins: StandIns = Map()
  for at, total in totals {
    for id in total.area { positions.get_or_insert(id, []).push(at) }
  }

  for id, its in positions { stand_ins[id] = first_in.get_or_insert(its, id) }
  stand_ins
}

fn narrowed(total: Total, stand_ins: StandIns) -> Total {
  area = total.area.filter(id => stand_ins.get(id) == id)
  if not (total.area.all(id => stand_ins.has(id))
      and stand_ins.all((id, it) => total.area.has(id) == area.has(it))) {
    panic("a total has all of a pool or none of it")
  }

  Total { area, people: total.people }
}

// As `Ceilings.lowered_by`, with one group from each pool. Its sum counts the others as often.
pub fn Pools.lowered_by(
  self,
  total: Total,
  is_one_enough: Bool,
  edit effort: Effort,
) -> List<Lowered> {
  found = @ceilings.lowered_by(narrowed(total, @stand_ins), is_one_enough, edit effort)
  totals = @released + [total]
  found.map(it => Lowered { id: it.id, sum: ceilings.sum_for(totals, it.sum.multiples) })
}
