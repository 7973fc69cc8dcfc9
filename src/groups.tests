// Compares the desk's findings for linked counts with a slow model that's written from NOTES.md.
// It tries sums, and shares no code with the search or with the groups' ids.
import random
import server/private_rows
import ../share/map { Tile }
import ./assessment { Ledger, all_small_groups }
import ./saved_release { Release }
import ./snapshots
import ./state { Count, Place, empty_state }
import ./helpers/areas { area_of }
import ./helpers/ledgers { multiple_of, small }

// Grants is the whole. Young and aged are its parts by age, and women its part by sex.
type Kind = grants | young | aged | women
type Cut = age | sex

const places = [1, 2, 3]

data Published { kind: Kind, area: Area }

// `people` has everyone, though the figures in `blanks` haven't been entered.
data Model {
  people: Map<(Kind, Int), Int> = Map(),
  blanks: Set<(Kind, Int)> = Set(),
  is_age_covering: Bool,
  published: List<Published> = [],
}

fn Model.total(self, it: Published) -> Int { it.area.keys().sum(id => @people[(it.kind, id)]) }

table parts_of(cut: Cut) -> List<Kind> {
  :age => [:young, :aged]
  :sex => [:women]
}

fn cuts_for(kind: Kind) -> List<Cut> {
  Cut.all.filter(cut => kind is :grants or parts_of(cut).has(kind))
}

// `part` is none for the rest.
data Group { part: Kind?, place: Int }

fn Model.groups(self, cut: Cut) -> List<Group> {
  var parts = parts_of(cut).map(part => some(part))
  if not (cut is :age and @is_age_covering) { parts.push(none) }
  parts.flat_map(part => places.map(place => Group { part, place }))
}

fn Model.size_of(self, cut: Cut, group: Group) -> Int {
  if group.part is some(part) { return @people[(part, group.place)] }
  @people[(:grants, group.place)] - parts_of(cut).sum(part => @people[(part, group.place)])
}

fn Published.counts(self, group: Group) -> Bool {
  @area.has(group.place) and (@kind is :grants or group.part == @kind)
}

// How often a sum of totals counts each group.
type Weights = List<Int>

// The lowest ceiling comes from a sum that counts as few groups as it can, so this tries leaving
// out each set of them, from `at` on.
fn try_sums(edit ceilings: List<Int>, sizes: [Int], sums: [Weights], at: Int) {
  if at < sizes.size {
    try_sums(edit ceilings, sizes, sums, at + 1)
    by = sums.first_where(sum => sum[at] != 0) else return
    without = sums.map(sum => List.filled_by(sum.size, it => sum[it] * by[at] - by[it] * sum[at]))
    return try_sums(edit ceilings, sizes, without.filter(sum => sum.any(it => it != 0)), at + 1)
  }

  for sum in sums {
    if sum.any(weight => weight < 0) and sum.any(weight => weight > 0) { continue }
    value = List.filled_by(sum.size, it => sum[it] * sizes[it]).sum()
    for it, weight in sum {
      if weight != 0 { ceilings[it] = min(ceilings[it], value / weight) }
    }
  }
}

// Each group's ceiling, or 10 if it's no lower than that.
fn Model.ceilings(self, cut: Cut, totals: [Published]) -> List<Int> {
  groups = @groups(cut)
  known = totals.filter(it => cuts_for(it.kind).has(cut))
  var ceilings = groups.map(_ => 10)
  sums = known.map(total => groups.map(group => Int(total.counts(group))))
  try_sums(edit ceilings, groups.map(group => @size_of(cut, group)), sums, 0)
  ceilings
}

// Each group whose ceiling the total would lower, with the new ceiling.
fn Model.lowered_by(self, asked: Published) -> List<(Cut, Group, Int)> {
  var lowered = List<(Cut, Group, Int)>()
  for cut in cuts_for(asked.kind) {
    (before, after) = (@ceilings(cut, @published), @ceilings(cut, @published + [asked]))
    for at, group in @groups(cut) {
      if after[at] < before[at] { lowered.push((cut, group, after[at])) }
    }
  }

  lowered
}

fn Model.leaves_too_few(self, whole: Published, part: Published) -> Bool {
  whole.kind is :grants
    and part.kind is not :grants
    and whole.area.has_all(part.area)
    and @total(whole) - @total(part) < 10
}

// ## Drawing a desk

// Many of the groups are below the minimum, and a few of the figures are blank.
fn drawn_model(edit rng: random.Rng) -> Model {
  var model = Model { is_age_covering: rng.below(2) == 0 }
  for id in places {
    [young, aged, rest] = [0, 0, 0].map(_ => rng.below([10, 40, 40][rng.below(3)])) else never
    everyone = young + aged + if model.is_age_covering { 0 } else { rest }
    for at, people in [everyone, young, aged, rng.below(everyone + 1)] {
      model.people[(Kind.all[at], id)] = people
      if rng.below(12) == 0 { model.blanks.add((Kind.all[at], id)) }
    }
  }

  model
}

fn Model.saved(self, is_linked: Bool) -> State {
  var db = empty_state()
  db.last_neighborhood_id = places.size
  for id in places {
    db.neighborhoods.put(id, Place { name: "Ward {id}", tile: Tile { column: id, row: 0 } })
  }

  for kind in Kind.all {
    db.counts.put(kind.name, Count { title: Text(kind.name), description: "", is_open: true })
    var figures: Figures = Map()
    for id in places.filter(it => not @blanks.has((kind, it))) { figures[id] = @people[(kind, id)] }
    db.put_figures(kind.name, figures)
  }

  for at, it in @published {
    total = Total { area: it.area, people: @total(it) }
    db.releases.put(at + 1, Release {
      count_id: it.kind.name,
      total,
      minimum: 10,
      released_at: Moment.epoch(),
      analyst_id: "",
    })
  }

  snapshots.save_missing(edit db)
  if not is_linked { return db }
  for cut in Cut.all {
    for part in parts_of(cut) { db.add_part("grants", Text(cut.name), part.name) }
  }

  db.set_covers_everyone("grants", "age", @is_age_covering)
  db
}

fn Model.ledger(self, kind: Kind, is_linked: Bool) -> Ledger {
  (db, reader) = (@saved(is_linked), private_rows.read_as(state.office))
  all = db.all_breakdowns(reader)
  assessment.ledger_from(db, all, kind.name, Set(), id => db.figures_of(reader, id))
}

// ## Comparing

// The groups of this breakdown that the caution says it's about.
fn Model.named_by(self, shown: SmallGroup, cut: Cut) -> List<Group> {
  @groups(cut).filter(group => {
    who: Who = if group.part is some(part) { :count(part.name) } else { :rest(cut.name) }
    shown.who.any(it => it.area.has(group.place) and (it.who == who or it.who == :count("grants")))
  })
}

// Works the caution's sum out again, from the releases that it names and the real figures.
fn Model.is_true_in(self, cut: Cut, asked: Published, shown: SmallGroup) -> Bool {
  groups = @groups(cut)
  var weights = groups.map(_ => 0)
  for term in shown.terms {
    counted = if term.number is some(number) { @published[number - 1] } else { asked }
    expect term.people == @total(counted) and term.title == counted.kind.name
    if not cuts_for(counted.kind).has(cut) { return false }
    for at, group in groups {
      weights[at] += multiple_of(term) * Int(counted.counts(group))
    }
  }

  (times, value) = (small(shown.times), shown.terms.sum(it => multiple_of(it) * it.people))
  named = @named_by(shown, cut)
  expect small(shown.leaves) == value and shown.people == value / times and shown.people < 10
  weights.all(weight => weight >= 0)
    and named == groups.filter(group => weights[groups.find(group) else never] >= times)
    and shown.area == Set.of(named.map(group => group.place))
    and named.sum(group => @size_of(cut, group)) <= shown.people
    and shown.is_exact == weights.all(weight => weight == 0 or weight == times)
}

// Returns whether the total may be released.
fn check_request(model: Model, asked: Published) -> Bool {
  ledger = model.ledger(asked.kind, is_linked: true)
  (found, alone) =
    (ledger.assess(asked.area), model.ledger(asked.kind, is_linked: false).assess(asked.area))
  var effort = assessment.effort_allowed()
  expect ledger.judge_each([asked.area], edit effort)[0].verdict == found.verdict
  if alone.verdict is not :clear | :risky {
    expect found.verdict == alone.verdict
    return false
  }

  gaps =
    model.published.count(it => model.leaves_too_few(it, asked) or model.leaves_too_few(asked, it))
  expect found.gaps.size == gaps and (found.verdict is :too_close) == (gaps > 0)
  if gaps > 0 { return false }

  (due, all) = (model.lowered_by(asked), all_small_groups(ledger, asked.area))
  expect found.verdict == if due.is_empty() { alone.verdict } else { :risky }
  for shown in all {
    expect cuts_for(asked.kind).any(cut => model.is_true_in(cut, asked, shown))
  }

  for (cut, group, ceiling) in due {
    expect all.any(it => it.people <= ceiling and model.named_by(it, cut).has(group))
  }

  true
}

test "linked counts get just the blocks and cautions that the model gives, and each is true" (
  seed: u64,
) {
  set_time_limit(5m)
  var rng = random.new(seed)
  for _ in 0..3 {
    var model = drawn_model(edit rng)
    for _ in 0..16 {
      area = area_of(1 + rng.below(7))
      asked = Published { kind: Kind.all[rng.below(4)], area }
      if check_request(model, asked) { model.published.push(asked) }
    }
  }
}
