// A name that only differs in what nobody can see is the same name, wherever it's typed.
import calls { Edit }
import unicode
import server/scenarios
import ../share/map { Tile }
import ./breakdowns
import ./city
import ./counts { CountDetails }
import ./main { play }
import ./helpers/entering { add_count, add_part, link_part }
import ./helpers/maps { alder, birch, draw_city, rename_to }

// `pick` chooses among all the characters that Unicode gives the property.
data Stray { is_space: Bool, at: u8, pick: u16 }
type Strays = List<Stray> where 1 <= it.size <= 6

fn character(property: Str, pick: u16) -> Text {
  ranges = (unicode.property_ranges(property) else panic("it's a property")).chunks(2).list()
  range = ranges[pick % ranges.size]
  code = range[0] + pick / ranges.size % (range[1] - range[0] + 1)
  "{Char.of(code) else panic("it's a character")}"
}

// Spaces go between the words or at the ends, and hidden characters go anywhere.
fn disguised(strays: Strays, first_space: u16) -> Text {
  var pieces: List<Text> = [
    "",
    "O",
    "ld",
    character("White_Space", first_space),
    "Caf",
    "e",
    "\u{301}",
    " ",
    "2",
  ]
  for stray in strays {
    if stray.is_space {
      pieces[[0, 3, 7, 8][stray.at % 4]].add(character("White_Space", stray.pick))
    } else {
      pieces[stray.at % pieces.size].add(character("Default_Ignorable_Code_Point", stray.pick))
    }
  }

  pieces.join("")
}

fn is_refused_as_taken(call: fn() fails calls.CallError) -> Bool {
  call() catch e { return e.message.contains("already") }
  false
}

test "no count, neighborhood or breakdown can be doubled by spaces or hidden characters" (
  strays: Strays,
  first_space: u16,
  is_disguise_first: Bool,
  is_visibly_other: Bool,
) with scenarios {
  set_time_limit(2m)
  plain: Text = if is_visibly_other { "OldCafé 2" } else { "Old Café 2" }
  other = disguised(strays, first_space)
  (first, second) = if is_disguise_first { (other, plain) } else { (plain, other) }
  play(() => {
    admin = draw_city()
    (whole, loans) = (add_count(admin, first, []), add_count(admin, "Loans", []))
    rename_to(admin, alder, first)
    _ = add_part(admin, whole, "Under 65", [], name: first)

    is_taken = not is_visibly_other
    if each(true, false) {
      expect is_taken == is_refused_as_taken(() => { _ = add_count(admin, second, []) })
      expect is_taken == is_refused_as_taken(
        () => admin.send(Server.city.add(Tile { column: 0, row: 1 }, second))
      )
    } else {
      retitling = Edit.of(CountDetails { title: "Loans" }, CountDetails { title: second })
      expect is_taken
        == is_refused_as_taken(() => { _ = admin.send(Server.counts.update(loans, retitling)) })
      expect is_taken == is_refused_as_taken(() => rename_to(admin, birch, second))
    }

    link_part(admin, loans, whole, name: second)
    expect admin.send(Server.breakdowns.of_count(whole)).sheets.size == if is_taken { 1 } else { 2 }
  })
}
