// Why a total that isn't blocked may still not be safe. To add a reason, give it a field here and
// find it in `Ledger.assess_beside`. The page then won't compile until it has words for it.
import ../share/area { Area }
import ./small_group { SmallGroup }

pub data Cautions {
  // The smallest groups that the total would reveal, and how many others were found.
  small_groups: List<SmallGroup> = [],
  more_groups: Int = 0,
  // Whether the search for them ran out of effort.
  is_unfinished: Bool = false,
  // Its neighborhoods that came after the first release, and may be carved out of released ones.
  added_later: Area = Set(),
  // Those whose figures are marked as wrong.
  marked_wrong: Area = Set(),
}

pub fn Cautions.is_empty(self) -> Bool { self == Cautions {} }

// A sum can have a hundred terms, so a list of requests only counts its groups.
pub fn Cautions.without_sums(self) -> Cautions {
  Cautions { ..self, small_groups: [], more_groups: @small_groups.size + @more_groups }
}
