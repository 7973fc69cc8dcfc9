// A count's people, split among other counts. This is a breakdown as it's saved, and what follows
// from a list of them.

pub type BreakdownName = Text where not it.is_blank(), "Enter a name, such as “By age”."

// The parts share nobody. The whole's other people are the rest, unless it `covers_everyone`.
pub data Breakdown {
  whole_id: Text,
  name: BreakdownName,
  part_ids: List<Text> = [],
  covers_everyone: Bool = false,
}

pub fn with_part(all: [Breakdown], count_id: Str) -> read Breakdown? {
  all.first_where(it => it.part_ids.has(count_id))
}

pub fn has_parts(all: [Breakdown], count_id: Str) -> Bool { all.any(it => it.whole_id == count_id) }

// Whether each part is in just one breakdown, and has no parts of its own.
pub fn are_one_level(all: [Breakdown]) -> Bool {
  part_ids = all.flat_map(it => it.part_ids)
  Set.of(part_ids).size == part_ids.size and part_ids.all(id => not has_parts(all, id))
}
