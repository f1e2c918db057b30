// Which spellings of a name are the same plot.
import unicode

// Two spellings are one plot if they have the same key. The clerk can't see how `Row 1` differs
// from `Row 1` with a no-break space, and a burial under one has to hold the other.
pub fn key(name: Str) -> Text {
  // Most names have nothing to replace, and this is called for every row.
  if name.bytes.all(b => b is ' '..='~') and not name.contains("  ") {
    return unicode.name_key(name)
  }

  var plain = "", is_after_space = false
  for c in name.chars {
    shown = looks_like(c) else continue
    if shown != ' ' {
      if is_after_space { plain.push(' ') }
      plain.push_char(shown)
    }

    is_after_space = shown == ' '
  }

  // This comes last, since an invisible character may have kept an accent from its letter.
  unicode.name_key(plain)
}

// Returns true if there's nothing to see in the name.
pub fn is_missing(name: Str) -> Bool { name.chars.all(c => (looks_like(c) else ' ') == ' ') }

// Returns the ordinary character that `c` passes for, or none if it's invisible.
fn looks_like(c: Char) -> Char? {
  if c is ' '..='~' { return c }
  if c.is_space() or c == '\u{2800}' { return ' ' }  // That's a Braille cell with no dots.

  // Hyphens, dashes and the minus sign.
  if c is '\u{2010}'..='\u{2015}' | '\u{2212}' { return '-' }
  if c is '\u{2018}' | '\u{2019}' { return '\'' }  // Curly apostrophes.
  if unicode.is_default_ignorable(c) or unicode.category(c) is :control | :format { return none }
  c
}
