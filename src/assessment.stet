// What an analyst is told about an area before they decide. It's only advice, since the release
// itself is checked again in publishing.stet.
import server/backend { Staff }
import ../share/area { Area }
import ./access
import ./ceilings
import ./disclosure { Figures, Total }
import ./state { State }
import ./three_way { Caution, Numbered }

// All that a count's totals are judged against.
pub data Ledger { figures: Figures, released: List<Numbered>, minimum: Int }

pub fn Ledger.new(staff: Staff, db: State, count_id: Str) -> Ledger {
  Ledger {
    figures: access.figures(staff, db, count_id),
    released: db.releases_of(count_id).map(row => Numbered { number: row.0, total: row.1.total }),
    minimum: db.minimum,
  }
}

// `published` has the number of the release that's for just this area.
pub type Verdict = incomplete | published(Int) | too_few | too_close | risky | clear

// A release that's too close. `rest` is the part that only the larger of the two areas has.
pub data Clash { key number: Int, people: Int, rest: Area, people_in_rest: Int, is_inside: Bool }

// `compared` is how many releases contain the area or lie inside it. `cautions` are for the
// smallest groups that it would reveal, and `more_cautions` counts the rest.
pub data Assessment {
  area: Area,
  verdict: Verdict,
  people: Int? = none,
  missing: Area = Set(),
  compared: Int = 0,
  clashes: List<Clash> = [],
  cautions: List<Caution> = [],
  more_cautions: Int = 0,
}

const most_cautions_shown = 3

pub fn Ledger.allows(self, total: Total) -> Bool {
  disclosure.is_safe(total, @released.map(earlier => earlier.total), @minimum)
}

pub fn Ledger.assess(self, area: Area) -> Assessment {
  claim result.people == disclosure.total_for(@figures, area)?.people

  // "Safe to release" is never shown where a block or a caution is due.
  claim if result.verdict is :clear {
    disclosure.total_for(@figures, area) is some(wanted)
      and disclosure.is_safe(wanted, @released.map(earlier => earlier.total), @minimum)
      and three_way.is_harmless(wanted, @released, @minimum)
      and ceilings.lowers_none(@released.map(earlier => earlier.total), wanted, @minimum)
  }

  total = disclosure.total_for(@figures, area) else return Assessment {
    area,
    verdict: :incomplete,
    missing: area.filter(id => not @figures.has(id)),
  }

  if @released.first_where(earlier => earlier.total.area == area) is some(same) {
    return Assessment { area, verdict: :published(same.number), people: total.people }
  }

  clashes = @released.filter_map(earlier => clash_between(total, earlier, @minimum))
  cautions = if @allows(total) { three_way.cautions(total, @released, @minimum) } else { [] }
  shown = min(cautions.size, most_cautions_shown)
  Assessment {
    area,
    verdict: verdict_for(total.people < @minimum, not clashes.is_empty(), not cautions.is_empty()),
    people: total.people,
    compared: @released.count(it => area.has_all(it.total.area) or it.total.area.has_all(area)),
    clashes,
    cautions: cautions[..shown],
    more_cautions: cautions.size - shown,
  }
}

table verdict_for(is_too_small: Bool, has_clash: Bool, has_caution: Bool) -> Verdict {
  true  | _     | _     => :too_few
  false | true  | _     => :too_close
  false | false | true  => :risky
  false | false | false => :clear
}

fn clash_between(total: Total, earlier: Numbered, minimum: Int) -> Clash? {
  other = earlier.total
  if not disclosure.are_too_close(total, other, minimum) { return none }
  is_inside = total.area.has_all(other.area)
  Clash {
    number: earlier.number,
    people: other.people,
    rest: if is_inside {
      total.area.difference(other.area)
    } else {
      other.area.difference(total.area)
    },
    people_in_rest: (total.people - other.people).abs(),
    is_inside,
  }
}
