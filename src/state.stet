// What the server saves, and the rules that it follows. Rows are held in memory, and each change is
// synced to a log on disk before the reply is sent.
import server/members
import server/private_rows { Private, Reader }
import server/saved_state
import server/store
import ../share/area { Area }
import ../share/map { NeighborhoodName, Tile }
import ./disclosure { Figures }
import ./invariants
import ./roles { Role }
import ./rules
import ./saved_breakdown { Breakdown, BreakdownName }
import ./saved_release { Release, ReleaseIndexes }
import ./saved_request { Request, RequestIndexes }
import ./snapshots { Snapshot }

// A form shows the message that follows each `where`.
pub type UserName = Text
  where not it.is_blank() and it.char_count() <= 100, "Enter a name of up to 100 characters."

pub type Minimum = Int where 2 <= it <= 1_000, "Choose a minimum from 2 to 1,000."

// A neighborhood, as it's saved.
pub data Place { name: NeighborhoodName, tile: Tile }

pub type CountTitle = Text
  where not it.is_blank() and it.char_count() <= 100, "Enter a title of up to 100 characters."

pub type Description = Text where it.char_count() <= 500, "Keep this to 500 characters."

// Something that the office counts. It takes requests while it's open.
pub data Count { title: CountTitle, description: Description, is_open: Bool }

// The owner of every private row. It isn't a user, since the analysts share the figures.
pub const office = "office"

pub type Breakdowns = store.Table<(Text, Text), Breakdown>

pub type State {
  // By user id. Show these to others, and not email addresses.
  pub names: store.Table<Text, UserName> = store.Table(),
  pub neighborhoods: store.Table<Int, Place> = store.Table(),  // by id
  pub last_neighborhood_id: Int = 0,                           // An id is never used again.
  pub minimum: Minimum = 10,
  pub counts: store.Table<Text, Count> = store.Table(),  // by id
  // By count. It isn't `pub`, or any export could tell whether a count's figures have been entered.
  figures: store.Table<Text, Private<Figures>> = store.Table(),
  // by id
  pub requests: store.Table<Text, Request, store.InMemory, RequestIndexes> = store.Table(),
  // By number, from 1.
  pub releases: store.Table<Int, Release, store.InMemory, ReleaseIndexes> = store.Table(),
  pub snapshots: store.Table<Int, Snapshot> = store.Table(),  // by the release's number
  // By the whole's id and the name. It isn't `pub`, since only analysts may know of a link.
  breakdowns: Breakdowns = store.Table(),
  // By count, the neighborhoods whose figures are marked as wrong. That's for analysts alone too.
  marks: store.Table<Text, Area> = store.Table(),
}

pub State is store.Tables

pub fn State.figures_of(self, reader: Reader, count_id: Str) -> Figures {
  stored = @figures.get(count_id) else return Map()
  stored.read(reader) else Map()
}

// For the rules. It takes a Reader, since even which rows there are is private.
pub fn State.figure_rows(self, _reader: Reader) -> read store.Table<Text, Private<Figures>> {
  @figures
}

pub fn State.put_figures(edit self, count_id: Str, take figures: Figures) {
  @figures.put(count_id, Private(office, figures))
}

// These two take a Reader, as the figures do.
pub fn State.breakdown_rows(self, _reader: Reader) -> read Breakdowns { @breakdowns }

pub fn State.all_breakdowns(self, _reader: Reader) -> List<Breakdown> { @breakdowns.all().values() }

// A breakdown begins with its first part, and goes with its last.
pub fn State.add_part(edit self, whole_id: Str, name: BreakdownName, part_id: Str) {
  var joined = @breakdowns.get((whole_id, name)) else Breakdown { whole_id, name }
  joined.part_ids.push(part_id)
  @breakdowns.put((whole_id, name), joined)
}

pub fn State.remove_part(edit self, whole_id: Str, name: Str, part_id: Str) {
  var left = @breakdowns.get((whole_id, name)) else return
  left.part_ids.retain(id => id != part_id)
  if left.part_ids.is_empty() {
    @breakdowns.remove((whole_id, name))
  } else {
    @breakdowns.put((whole_id, name), left)
  }
}

pub fn State.set_covers_everyone(edit self, whole_id: Str, name: Str, covers_everyone: Bool) {
  _ = @breakdowns.update((whole_id, name), it => { it.covers_everyone = covers_everyone })
}

// So do these two.
pub fn State.mark_rows(self, _reader: Reader) -> read store.Table<Text, Area> { @marks }

pub fn State.marked_wrong(self, _reader: Reader, count_id: Str) -> Area {
  @marks.get(count_id) else Set()
}

pub fn State.put_marks(edit self, count_id: Str, take marked: Area) { @marks.put(count_id, marked) }

// The other's figures may be anything at all, or not have been entered.
pub spec fn State.differs_only_in_figures(self, other: State) -> Bool {
  identical(self, State { ..other, figures: @figures })
}

pub spec fn State.differs_only_in_breakdowns(self, other: State) -> Bool {
  identical(self, State { ..other, breakdowns: @breakdowns })
}

pub spec fn State.differs_only_in_marks(self, other: State) -> Bool {
  identical(self, State { ..other, marks: @marks })
}

// Its figures and their marks may be anything, and its counts may be linked in any way.
pub spec fn State.differs_only_in_secrets(self, other: State) -> Bool {
  identical(self, State { ..other, figures: @figures, breakdowns: @breakdowns, marks: @marks })
}

pub spec fn State.differs_only_in_requests(self, other: State) -> Bool {
  identical(self, State { ..other, requests: @requests })
}

pub spec fn State.differs_only_in_answers(self, other: State) -> Bool {
  identical(self, State {
    ..other,
    requests: @requests,
    releases: @releases,
    snapshots: @snapshots,
  })
}

// By number, with the oldest first.
pub fn State.releases_of(self, count_id: Str) -> List<(Int, Release)> {
  claim every (number, release) in result {
    identical(@releases.row(number), some(release)) and release.count_id == count_id
  }

  claim every number: Int {
    if @releases.row(number) is some(release) and release.count_id == count_id {
      any row in result { identical(row, (number, release)) }
    }
  }

  @releases.all_with_key(it => it.count, count_id).to_list()
}

// Those of the count's whole, or of its parts.
pub fn State.linked_releases(self, all: [Breakdown], count_id: Str) -> List<(Int, Release)> {
  claim every (number, release) in result { identical(@releases.row(number), some(release)) }
  claim every number: Int {
    if @releases.row(number) is some(release)
        and saved_breakdown.linked_to(all, count_id).has(release.count_id) {
      any row in result { identical(row, (number, release)) }
    }
  }

  saved_breakdown.linked_to(all, count_id).flat_map(id => @releases_of(id))
}

// The number of the release for just this area, if there is one.
pub fn State.release_for(self, count_id: Str, area: Area) -> Int? {
  @releases_of(count_id).first_where(((_, release)) => release.total.area == area)?.0
}

// The neighborhoods whose figures are part of a published total.
pub fn State.published_neighborhoods(self, count_id: Str) -> Area {
  claim every row in @releases_of(count_id) { result.has_all(row.1.total.area) }

  Set.of(@releases_of(count_id).flat_map(((_, release)) => release.total.area.keys()))
}

pub proof fn empty_desk_is_valid() { claim invariants.is_valid(State {}) }

pub const database = saved_state.Database<State>.new()

// Users sign in with an email address that they've shown is theirs. Their session is in a cookie.
pub const store_options: saved_state.Options = saved_state.Options {
  members: members.Options {
    token_transport: :cookie,
    names: :confirmed_emails,
    // Any admin can demote or disable another, so that one who leaves can be removed.
    top_role: Role.admin.rank(),
  },
}

pub State is saved_state.Stored {
  keeps_members = true
  keeps_jobs = true
  staff_role = Role.analyst.rank()  // The lowest rank for an export that takes `Staff`.

  // This runs after every change, whichever mutation, job or sign-up made it. If a rule is broken,
  // nothing is saved. state.tests breaks each one on purpose.
  fn rules(before: State, after: State, edit tx: saved_state.Tx) {
    // A new table won't compile until it's listed here. Give it a rule.
    State {
      names: _,
      neighborhoods: _,
      last_neighborhood_id: _,
      minimum: _,
      counts: _,
      figures: _,
      requests: _,
      releases: _,
      snapshots: _,
      breakdowns: _,
      marks: _,
    } = after

    is_analyst = tx.role >= Role.analyst.rank()
    is_admin = tx.role >= Role.admin.rank()
    reader = private_rows.read_as(office)

    kept_names = tx.keeps_rule(
      "only staff can set someone else's name",
      is_analyst or rules.sets_only_own_name(before, after, tx.user_id),
    )
    proved require kept_names

    kept_city = tx.keeps_rule(
      "only an admin changes the map or the minimum",
      is_admin or rules.leaves_city_alone(before, after),
    )
    proved require kept_city

    kept_ids =
      tx.keeps_rule("a neighborhood's id is never used again", rules.uses_new_ids(before, after))
    proved require kept_ids

    kept_counts = tx.keeps_rule(
      "only an analyst changes a count, a figure or a breakdown",
      is_analyst or rules.leaves_counts_alone(before, after, reader),
    )
    proved require kept_counts

    kept_marks = tx.keeps_rule(
      "only an analyst marks a figure as wrong, or takes the mark off",
      is_analyst or rules.leaves_marks_alone(before, after, reader),
    )
    proved require kept_marks

    kept_decisions = tx.keeps_rule(
      "only an analyst releases, refuses or offers",
      is_analyst or rules.decides_nothing(before, after),
    )
    proved require kept_decisions

    kept_choices = tx.keeps_rule(
      "nobody asks, withdraws or accepts in someone else's name",
      rules.are_requesters_choices(before, after, tx.user_id),
    )
    proved require kept_choices

    kept_others = tx.keeps_rule(
      "only an analyst changes another person's request",
      is_analyst or rules.changes_only_own_requests(before, after, tx.user_id),
    )
    proved require kept_others

    tx.guard_rule(
      "nobody has two requests open for the same total",
      rules.opens_no_total_twice(before, after),
    )

    tx.guard_rule(
      "nobody saves more than a day's worth of requests by themselves",
      rules.limits_new_requests(before, after, tx.now),
    )

    kept_closed = tx.keeps_rule(
      "a request that's closed stays as it is",
      rules.keeps_closed_requests(before, after),
    )
    proved require kept_closed

    kept_offers = tx.keeps_rule(
      "an offer is wider than what was asked for",
      rules.are_offers_wider(before, after),
    )
    proved require kept_offers

    kept_answers = tx.keeps_rule(
      "a request is answered with the release for its own area",
      rules.do_answers_match(before, after),
    )
    proved require kept_answers

    kept_releases = tx.keeps_rule("a release never changes", rules.keeps_releases(before, after))
    proved require kept_releases

    kept_wording = tx.keeps_rule(
      "a release is saved with its wording, which never changes",
      rules.keeps_snapshots(before, after),
    )
    proved require kept_wording

    kept_minimum = tx.keeps_rule(
      "a release shows the minimum that it was checked against",
      rules.show_current_minimum(before, after),
    )
    proved require kept_minimum

    kept_safe = tx.keeps_rule(
      "no release exposes a small group, alone or beside another",
      rules.are_releases_safe(before, after),
    )
    proved require kept_safe

    kept_parts = tx.keeps_rule(
      "no release leaves a small group when a part's is subtracted from its whole's",
      rules.are_linked_releases_safe(before, after, reader),
    )
    proved require kept_parts

    kept_sums = tx.keeps_rule(
      "a released total is the sum of its figures",
      rules.do_releases_add_up(before, after, reader),
    )
    proved require kept_sums

    kept_figures = tx.keeps_rule(
      "a figure in a published total never changes",
      rules.keeps_published_figures(before, after, reader),
    )
    proved require kept_figures

    kept_titles = tx.keeps_rule(
      "a count that has a release keeps its title",
      rules.keeps_published_titles(before, after),
    )
    proved require kept_titles

    kept_every_count = tx.keeps_rule("a count is never removed", rules.keeps_counts(before, after))
    proved require kept_every_count

    kept_links = tx.keeps_rule(
      "a part that has a release stays in its breakdown",
      rules.keeps_published_links(before, after, reader),
    )
    proved require kept_links
  }

  // This runs after the rules. It also runs on rows that another build saved, before they're
  // served.
  fn invariants(before: State, after: State, edit checks: saved_state.Checks) {
    kept_map = checks.keeps_rule(
      "a neighborhood in a published total is on the map",
      invariants.are_released_areas_on_map(before, after),
    )
    proved require kept_map

    reader = private_rows.read_as(office)
    checks.guard_rule(
      "a part is in just one breakdown, and has no parts of its own",
      invariants.are_parts_one_level(before, after, reader),
    )

    checks.guard_rule(
      "a breakdown's parts fit their whole in each neighborhood",
      invariants.do_parts_fit(before, after, reader),
    )

    // A start has an empty `before`, so it tests every release. Each change from there on is proved
    // to keep them valid.
    is_valid = before.releases.size() > 0 or invariants.are_releases_valid(after, reader)
    kept_valid = checks.keeps_rule(
      "each saved release adds up, and passes the check by the minimum that it shows",
      is_valid,
    )
    proved require kept_valid

    proved require if invariants.is_valid(before) and checks.have_passed() {
      invariants.is_valid(after)
    }
  }
}
