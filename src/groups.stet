// A group is one part's people, or the rest, in one neighborhood. A part's total counts one group
// in each of its neighborhoods, and the whole's counts them all. So once each group has an id,
// their ceilings are found just as those of neighborhoods are.
import ../share/area { Area }
import ./ceilings { Lowered }
import ./counts
import ./disclosure { Figures, People, Total }
import ./saved_breakdown { Breakdown, Split }
import ./small_group { Numbered, Share, SmallGroup, Term, Who }
import ./state { State }

// A breakdown, as one of its counts sees it. `kinds` has who is in each of a neighborhood's groups,
// and `own` is that count's position there, or none for the whole. `figures` and the areas in
// `released` go by the groups' ids, and `titles` by the releases' numbers.
pub data Groups {
  whole: Text,
  kinds: List<Who>,
  own: Int?,
  figures: Figures = Map(),
  released: List<Numbered> = [],
  titles: Map<Int, Text> = Map(),
}

pub fn Groups.new(
  db: State,
  it: Breakdown,
  count_id: Str,
  figures_of: fn(Str) -> Figures,
) -> Groups {
  var kinds = it.part_ids.map(id => Who.count(counts.title_of(db, id)))
  if not it.covers_everyone { kinds.push(:rest(it.name)) }
  var groups = Groups {
    whole: counts.title_of(db, it.whole_id),
    kinds,
    own: it.part_ids.find(count_id),
  }

  for id in [it.whole_id] + it.part_ids {
    title = counts.title_of(db, id)
    for (number, release) in db.releases_of(id) {
      area = groups.ids_in(release.total.area, it.part_ids.find(id))
      groups.released.push(Numbered { number, total: Total { area, people: release.total.people } })
      groups.titles[number] = title
    }
  }

  // An area that's being tried may have a neighborhood that's just been removed. Its figures
  // needn't fit any more, so only the count's own is used.
  ids = Set.of(db.neighborhoods.all().keys() + figures_of(count_id).keys())
  splits = it.splits(ids.keys(), id => {
    figures_of(id).filter((place, _) => id == count_id or db.neighborhoods.has(place))
  })

  for id, split in splits {
    for kind, people in filled_in(split, it.covers_everyone) {
      groups.figures[groups.id_of(id, kind)] = people
    }
  }

  groups
}

// The search starts from figures that give every total. A blank is in none of its count's, so any
// number that fits will do for it, and the ceilings come out the same.
fn filled_in(split: Split, covers_everyone: Bool) -> List<People> {
  var people: List<People> = split.parts.map(it => it else 0)
  left = if split.whole is some(whole) { whole - split.in_parts() } else { 0 }
  if not covers_everyone {
    people.push(left)
  } else if split.parts.find(none) is some(blank) {
    people[blank] = left
  }

  people
}

fn Groups.id_of(self, neighborhood_id: Int, kind: Int) -> Int {
  neighborhood_id * @kinds.size + kind
}

// The groups that a part has in the area, or all of them for the whole.
fn Groups.ids_in(self, area: Area, part: Int?) -> Area {
  kinds = if part is some(kind) {
    List.filled(1, kind)
  } else {
    List.filled_by(@kinds.size, it => it)
  }

  Set.of(area.keys().flat_map(id => kinds.map(kind => @id_of(id, kind))))
}

pub fn Groups.totals(self) -> List<Total> { @released.map(earlier => earlier.total) }

// One of the count's own totals, by the groups that it counts.
pub fn Groups.spread(self, total: Total) -> Total {
  Total { area: @ids_in(total.area, @own), people: total.people }
}

// Adds a small group for each lowered ceiling that the count's own don't show, and says in all of
// them who is revealed.
pub fn Groups.with_lowered(
  self,
  own: [SmallGroup],
  lowered: [Lowered],
  total: Total,
) -> List<SmallGroup> {
  claim if result.is_empty() { own.is_empty() and lowered.is_empty() }

  spread = own.map(it => SmallGroup { ..it, area: @ids_in(it.area, @own) })
  small_group.with_lowered(spread, lowered, @spread(total), @released).map(it => @described(it))
}

fn Groups.described(self, found: SmallGroup) -> SmallGroup {
  area = Set.of(found.area.keys().map(id => id / @kinds.size))
  everyone = area.filter(id => found.area.has_all(@ids_in(Set.of([id]), none)))
  var who: List<Share> = [Share { who: :count(@whole), area: everyone }]
  for at, kind in @kinds {
    places = area.difference(everyone).filter(id => found.area.has(@id_of(id, at)))
    who.push(Share { who: kind, area: places })
  }

  SmallGroup {
    ..found,
    terms: found.terms.map(term => Term { ..term, title: @title_for(term.number) }),
    area,
    who: who.filter(share => not share.area.is_empty()),
  }
}

fn Groups.title_for(self, number: Int?) -> Text {
  if number is some(released) { return @titles[released] }
  if @own is some(at) and @kinds[at] is :count(title) { title } else { @whole }
}
