import ../share/map { Tile }
import ./helpers/areas { area_of }
import ./helpers/ledgers { LedgerMask, drawn_ledger, ledger_of }

// Neighborhoods 1 to 6 are in a row.
fn street() -> List<Neighborhood> {
  List.filled_by(6, i => Neighborhood {
    id: i + 1,
    name: "Somewhere",
    tile: Tile { column: i, row: 0 },
  })
}

fn suggested(ledger: Ledger, ids: [Int]) -> List<List<Int>> {
  suggestions(ledger, street(), Set.of(ids)).map(it => it.area.keys().sorted())
}

test "an area grows into the neighborhoods beside it, until it's large enough" {
  expect suggested(ledger_of([90, 8, 3, 2, 90, 90], []), [3]) == [[2, 3], [2, 3, 4]]
}

test "a published area is suggested, and those too close to it aren't" {
  expect suggested(ledger_of([90, 8, 3, 2, 90, 90], [[2, 3, 4]]), [3]) == [[2, 3, 4], [1, 2, 3, 4]]
}

test "there's nothing to suggest for the whole city, or while a figure is missing" {
  expect suggested(ledger_of([1, 1, 1, 1, 1, 1], []), [1, 2, 3, 4, 5, 6]) == []
  expect suggested(ledger_of([50, 50], []), [3]) == []
}

test "every suggestion is wider, and is safe or already public" (
  people: [u8; 6],
  masks: List<LedgerMask>,
  mask: LedgerMask,
) {
  (ledger, area) = (drawn_ledger(people, masks), area_of(mask))
  for found in suggestions(ledger, street(), area) {
    expect found.area.has_all(area) and found.area.size > area.size
    expect found.verdict is :clear | :risky | :published(_)
  }
}
