// A count's people, split among other counts. This is a breakdown as it's saved, and what follows
// from a list of them.
import ./disclosure { Figures, People, Total }

pub type BreakdownName = Text where not it.is_blank(), "Enter a name, such as “By age”."

// The parts share nobody. The whole's other people are the rest, unless it `covers_everyone`.
pub data Breakdown {
  whole_id: Text,
  name: BreakdownName,
  part_ids: List<Text> = [],
  covers_everyone: Bool = false,
}

pub fn Breakdown.has(self, count_id: Str) -> Bool {
  @whole_id == count_id or @part_ids.has(count_id)
}

pub fn with_part(all: [Breakdown], count_id: Str) -> read Breakdown? {
  all.first_where(it => it.part_ids.has(count_id))
}

// The other counts in a part's own breakdown, or in all of a whole's.
pub fn compared_with(all: [Breakdown], count_id: Str) -> List<Text> {
  ids = all.filter(it => it.has(count_id)).flat_map(it => [it.whole_id] + it.part_ids)
  ids.filter(id => id != count_id)
}

pub fn has_parts(all: [Breakdown], count_id: Str) -> Bool { all.any(it => it.whole_id == count_id) }

// Whether each part is in just one breakdown, and has no parts of its own.
pub fn are_one_level(all: [Breakdown]) -> Bool {
  part_ids = all.flat_map(it => it.part_ids)
  Set.of(part_ids).size == part_ids.size and part_ids.all(id => not has_parts(all, id))
}

// ## A part beside its whole

pub fn is_part_of(all: [Breakdown], part_id: Str, whole_id: Str) -> Bool {
  all.any(it => it.whole_id == whole_id and it.part_ids.has(part_id))
}

// The count's whole, or its parts.
pub fn linked_to(all: [Breakdown], count_id: Str) -> List<Text> {
  claim every other: Text {
    result.has(other) == (is_part_of(all, count_id, other) or is_part_of(all, other, count_id))
  }

  all.filter(it => it.part_ids.has(count_id)).map(it => it.whole_id)
    + all.filter(it => it.whole_id == count_id).flat_map(it => it.part_ids)
}

// Whether the totals are a part's and its whole's, either way round, and subtracting leaves too few
// people.
pub fn are_too_close(
  all: [Breakdown],
  a_id: Str,
  a: Total,
  b_id: Str,
  b: Total,
  minimum: Int,
) -> Bool {
  (disclosure.leaves_too_few(a, b, minimum) and is_part_of(all, b_id, a_id))
    or (disclosure.leaves_too_few(b, a, minimum) and is_part_of(all, a_id, b_id))
}

// ## Its figures

// A breakdown's figures in one neighborhood, where none is a blank.
pub data Split { whole: People?, parts: List<People?> }

// By the neighborhood's id.
pub fn Breakdown.splits(self, ids: [Int], figures_of: fn(Str) -> Figures) -> Map<Int, Split> {
  (whole, parts) = (figures_of(@whole_id), @part_ids.map(id => figures_of(id)))
  Map.of(ids, id => (id, Split { whole: whole.get(id), parts: parts.map(part => part.get(id)) }))
}

pub fn Split.in_parts(self) -> Int { @parts.sum(people => people else 0) }

// Returns none while there's a blank, since those people would be taken for the rest.
pub fn Split.rest(self) -> Int? {
  if @parts.any(people => people is none) { return none }
  (try @whole) - @in_parts()
}

pub fn Split.adds_up(self, covers_everyone: Bool) -> Bool {
  // The store's rule and the code both call this, so only this claim would notice a mistake in it.
  claim result
    == if @whole is some(whole) {
      sum = @parts.sum(people => people else 0)
      if covers_everyone and every people in @parts { people is not none } {
        sum == whole
      } else {
        sum <= whole
      }
    }

  if covers_everyone and @rest() is some(rest) { return rest == 0 }
  @in_parts() <= (@whole else return true)
}
