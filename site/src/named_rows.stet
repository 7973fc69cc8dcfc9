// Rows of a name and a figure, as they're pasted from a spreadsheet.
import unicode
import ../../share/same_name
import ../../src/disclosure { People }
import ../../src/figures { Figure, FigureChange }

// Anything else is a bare column.
pub fn has_names(rows: [List<Text>]) -> Bool { rows.any(cells => cells.size > 1) }

// `locked` is how many rows were skipped. Nothing may be saved if there are `problems`.
pub data Pasted { changes: List<FigureChange> = [], locked: Int = 0, problems: Set<Text> = Set() }

pub fn Pasted.new(rows: [List<Text>], figures: [Figure]) -> Pasted {
  keys = figures.map(figure => same_name.key(figure.name))
  var pasted = Pasted {}, named = Set<Int>()
  for cells in rows {
    if cells.all(cell => is_blank(cell)) { continue }
    name = unicode.trim(cells[0])
    if name.is_empty() or cells.size < 2 or not cells[2..].all(cell => is_blank(cell)) {
      pasted.problems.add("“{unicode.trim(cells.join(" "))}” isn't a name and a figure.")
      continue
    }

    key = same_name.key(name)
    at = keys.find(key) else {
      pasted.problems.add("“{name}” isn't on the map.")
      continue
    }

    if keys[at + 1..].has(key) {
      pasted.problems.add("“{name}” could be more than one neighborhood.")
    } else if not named.add(at) {
      pasted.problems.add("{figures[at].name} is named more than once.")
    } else {
      pasted.enter(figures[at], unicode.trim(cells[1]))
    }
  }

  pasted
}

const most_problems_shown = 5

pub fn Pasted.first_problems(self) -> Text {
  problems = @problems.keys()
  if problems.size <= most_problems_shown { return problems.join(" ") }
  "{problems[..most_problems_shown].join(" ")} And {problems.size - most_problems_shown} more."
}

fn is_blank(cell: Str) -> Bool { unicode.trim(cell).is_empty() }

// A blank clears the figure, as it does in a bare column.
fn Pasted.enter(edit self, figure: Figure, text: Str) {
  now = if text.to_int() is some(number) { People.of(number) } else { none }
  if figure.is_locked {
    @locked += 1
  } else if now is none and not text.is_empty() {
    @problems.add("“{text}”, for {figure.name}, isn't a plain whole number of people.")
  } else if now != figure.people {
    @changes.push(FigureChange { neighborhood_id: figure.neighborhood_id, was: figure.people, now })
  }
}
