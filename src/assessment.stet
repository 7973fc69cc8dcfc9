// What an analyst is told about an area before they decide. It's only advice, since the release
// itself is checked again in publishing.stet.
import server/backend { Staff }
import ../share/area { Area }
import ./access
import ./cautions { Cautions }
import ./ceilings { Ceilings }
import ./counts
import ./disclosure { Figures, Total }
import ./equations { Effort }
import ./gap { Gap, Linked, Titled }
import ./groups { Groups }
import ./pools { Pools }
import ./saved_breakdown { Breakdown }
import ./small_group { Numbered, SmallGroup }
import ./snapshots
import ./state { State }
import ./three_way

// All that a count's totals are judged against. `last_original_id` is the newest neighborhood's as
// of the first release of this count or of the `other_counts` that it's compared with, by title.
pub data Ledger {
  figures: Figures,
  marked_wrong: Area = Set(),
  released: List<Numbered>,
  minimum: Int,
  last_original_id: Int? = none,
  title: Text = "",
  other_counts: List<Text> = [],
  linked: Linked = Linked {},
  breakdowns: List<Groups> = [],
}

pub fn Ledger.new(staff: Staff, db: State, count_id: Str) -> Ledger {
  claim identical(result.marked_wrong, access.marked_wrong(staff, db, count_id))

  (all, marked_wrong) = (access.breakdowns(staff, db), access.marked_wrong(staff, db, count_id))
  ledger_from(db, all, count_id, marked_wrong, id => access.figures(staff, db, id))
}

// This is given the secrets, so that a test needs no analyst.
pub fn ledger_from(
  db: State,
  all: [Breakdown],
  count_id: Str,
  marked_wrong: Area,
  figures_of: fn(Str) -> Figures,
) -> Ledger {
  released = db.releases_of(count_id).map(row => Numbered { number: row.0, total: row.1.total })
  other_ids = saved_breakdown.compared_with(all, count_id)
  first = ([Text(count_id)] + other_ids).filter_map(id => db.releases_of(id).first()?.0).min()
  Ledger {
    figures: figures_of(count_id),
    marked_wrong,
    released,
    minimum: db.minimum,
    last_original_id: first.map(number => snapshots.of_release(db, number).last_neighborhood_id),
    title: db.counts.get(count_id)?.title else "",  // Without one, there are no totals to show.
    other_counts: other_ids.map(id => counts.title_of(db, id)),
    linked: Linked(db, all, count_id),
    breakdowns: all.filter(it => it.has(count_id)).map(it => Groups(db, it, count_id, figures_of)),
  }
}

// `published` has the number of the release that's for just this area.
pub type Verdict = incomplete | published(Int) | too_few | too_close | risky | clear

// `compared` is how many releases it was set beside in a pair. Each that's too close leaves one of
// the `gaps`, with the count's own first. A total that's blocked has no `cautions`.
pub data Assessment {
  area: Area,
  verdict: Verdict,
  people: Int? = none,
  missing: Area = Set(),
  compared: Int = 0,
  gaps: List<Gap> = [],
  cautions: Cautions = Cautions {},
  is_linked: Bool = false,
}

const most_groups_shown = 3

// This comes to about three seconds, which is several times what the hardest total on a full map
// has needed. A long page of such totals can use it up.
pub fn effort_allowed() -> Effort { Effort { left: 50_000_000 } }

fn Ledger.totals(self) -> List<Total> { @released.map(earlier => earlier.total) }

pub fn Ledger.allows(self, total: Total) -> Bool {
  disclosure.is_safe(total, @totals(), @minimum) and @linked.allows(total, @minimum)
}

// Whether neither a block nor a caution is due.
pub spec fn Ledger.is_safe(self, area: Area) -> Bool {
  opaque

  disclosure.total_for(@figures, area) is some(wanted)
    and disclosure.is_safe(wanted, @totals(), @minimum)
    and @linked.allows(wanted, @minimum)
    and three_way.is_harmless(wanted, @released, @minimum)
    and ceilings.lowers_none(@totals(), wanted, @minimum)
    and (every it in @breakdowns {
      ceilings.lowers_none(it.totals(), it.spread(wanted), @minimum)
    })
    and (every id in area { not @marked_wrong.has(id) })
    and if @last_original_id is some(last) {
      every id in area { id <= last }
    }
}

pub fn Ledger.assess(self, area: Area) -> Assessment {
  claim result.people == disclosure.total_for(@figures, area)?.people
  claim if result.verdict is :clear { @is_safe(area) }

  var effort = effort_allowed()
  @assess_beside(@ceilings([area], edit effort), area, is_one_enough: false, edit effort)
}

// As `assess`, but it works out the count's ceilings once.
pub fn Ledger.assess_each(self, areas: [Area]) -> List<Assessment> {
  claim result.size == areas.size
  claim every at, found in result {
    if found.verdict is :clear { @is_safe(areas[at]) }
  }

  var effort = effort_allowed(), assessments = List<Assessment>()
  known = @ceilings(areas, edit effort)
  for area in areas {
    var its_effort = copy effort
    assessments.push(@assess_beside(known, area, is_one_enough: false, edit its_effort))
  }

  assessments
}

// An assessment in brief. Its search stops at the first small group, so it may not count them all.
pub data Finding { verdict: Verdict, people: Int?, cautions: Cautions }

// Judges each area as `assess` does. It's quicker, since it works out the count's ceilings once,
// and stops at the first that an area lowers.
pub fn Ledger.judge_each(self, areas: [Area], edit effort: Effort) -> List<Finding> {
  claim result.size == areas.size
  claim every at, finding in result {
    if finding.verdict is :clear { @is_safe(areas[at]) }
  }

  known = @ceilings(areas, edit effort)
  var findings = List<Finding>()
  for area in areas {
    Assessment { verdict, people, cautions, .. } =
      @assess_beside(known, area, is_one_enough: true, edit effort)
    findings.push(Finding { verdict, people, cautions: cautions.without_sums() })
  }

  findings
}

// The ceilings of the count's neighborhoods, and of the groups in each of its breakdowns. Each is
// none if it's too hard to work out.
data Known { own: Ceilings?, groups: List<Pools?> }

spec fn Ledger.is_known_by(self, known: Known) -> Bool {
  (if known.own is some(it) { identical(it.released, @totals()) and it.minimum == @minimum })
    and known.groups.size == @breakdowns.size
    and every at, it in @breakdowns { are_for(known.groups[at], it, @minimum) }
}

spec fn are_for(known: Pools?, groups: Groups, minimum: Int) -> Bool {
  if known is some(it) {
    identical(it.released, groups.totals()) and it.minimum == minimum
  }
}

// Only these areas can then be assessed.
fn Ledger.ceilings(self, areas: [Area], edit effort: Effort) -> Known {
  claim @is_known_by(result)

  own = some(Ceilings(equations.sizes_of(@figures), @totals(), @minimum, edit effort)) catch _ {
    none
  }

  totals = areas.filter_map(area => disclosure.total_for(@figures, area))
  var groups = List<Pools?>()
  for it in @breakdowns {
    coming = totals.map(total => it.spread(total))
    groups.push(some(Pools(it.figures, it.totals(), coming, @minimum, edit effort)) catch _ {
      none
    })
  }

  Known { own, groups }
}

// Every small group, with the smallest first.
data Revealed { groups: List<SmallGroup>, is_unfinished: Bool }

fn Ledger.revealed_by(
  self,
  known: Known,
  total: Total,
  is_one_enough: Bool,
  edit effort: Effort,
) -> Revealed {
  proved require @is_known_by(known)
  claim if result.groups.is_empty() and not result.is_unfinished {
    three_way.is_harmless(total, @released, @minimum)
      and ceilings.lowers_none(@totals(), total, @minimum)
      and every it in @breakdowns {
        ceilings.lowers_none(it.totals(), it.spread(total), @minimum)
      }
  }

  lowered = (known.own?.lowered_by(total, is_one_enough, edit effort)) catch _ { none }
  by_three = three_way.small_groups(total, @released, @minimum)
  own = small_group.with_lowered(by_three, lowered else [], total, @released)
  var is_unfinished = lowered is none
  if @breakdowns.is_empty() { return Revealed { groups: own, is_unfinished } }

  var groups = List<SmallGroup>()
  for at, it in @breakdowns {
    invariant if groups.is_empty() and not is_unfinished {
      lowered is not none and (at == 0 or own.is_empty()) and every done in @breakdowns[..at] {
        ceilings.lowers_none(done.totals(), done.spread(total), @minimum)
      }
    }

    found = (known.groups[at]?.lowered_by(it.spread(total), is_one_enough, edit effort)) catch _ {
      none
    }

    if found is none { is_unfinished = true }
    groups += it.with_lowered(own, found else [], total)
  }

  Revealed { groups: small_group.without_repeats(groups), is_unfinished }
}

fn Ledger.assess_beside(
  self,
  known: Known,
  area: Area,
  is_one_enough: Bool,
  edit effort: Effort,
) -> Assessment {
  proved require @is_known_by(known)
  claim result.people == disclosure.total_for(@figures, area)?.people
  claim if result.verdict is :clear { @is_safe(area) }

  total = disclosure.total_for(@figures, area) else return Assessment {
    area,
    verdict: :incomplete,
    missing: area.filter(id => not @figures.has(id)),
  }

  // A total that's public can still be offered, so it gets this caution too.
  marked_wrong = area.filter(id => @marked_wrong.has(id))
  if @released.first_where(earlier => earlier.total.area == area) is some(same) {
    cautions = Cautions { marked_wrong }
    return Assessment { area, verdict: :published(same.number), people: total.people, cautions }
  }

  gaps = @released.filter_map(earlier => gap.beside(total, earlier, @minimum))
    + @linked.gaps(Titled { number: none, title: @title, total }, @minimum)
  var cautions = Cautions {}
  if @allows(total) {
    Revealed { groups, is_unfinished } = @revealed_by(known, total, is_one_enough, edit effort)
    shown = min(groups.size, most_groups_shown)
    cautions = Cautions {
      small_groups: groups[..shown],
      more_groups: groups.size - shown,
      is_unfinished,
      added_later: area.filter(id => @last_original_id is some(last) and id > last),
      marked_wrong,
    }
  }

  Assessment {
    area,
    verdict: verdict_for(total.people < @minimum, not gaps.is_empty(), not cautions.is_empty()),
    people: total.people,
    compared: @released.count(it => area.has_all(it.total.area) or it.total.area.has_all(area))
      + @linked.compared_with(area),
    gaps,
    cautions,
    is_linked: not @other_counts.is_empty(),
  }
}

table verdict_for(is_too_small: Bool, has_gap: Bool, has_caution: Bool) -> Verdict {
  true  | _     | _     => :too_few
  false | true  | _     => :too_close
  false | false | true  => :risky
  false | false | false => :clear
}
