// When two titles or names are the same. Totals are only compared within a count and its breakdown,
// so a second copy of either would get around the check.
import unicode

// Names are the same if their keys are. Case doesn't count, nor do characters that show as nothing,
// and any run of spaces is one space.
pub fn key(name: Str) -> Text {
  var visible = ""
  for c in name.chars {
    if not shows_as_nothing(c) { visible.push_char(c) }
  }

  unicode.name_key(unicode.words(visible).join(" "))
}

// Unicode's own list leaves out the control characters, and the three that mark an annotation.
fn shows_as_nothing(c: Char) -> Bool {
  unicode.is_default_ignorable(c)
    or (c is '\u{0}'..='\u{1f}' | '\u{7f}'..='\u{9f}' | '\u{fff9}'..='\u{fffb}'
      and not c.is_space())
}

expect key(" Ho\u{1}me \u{200b} GRANTS\u{7f}\n") == "home grants"
expect key("Café") != key("Cafe")
