// Which spellings of a name are the same plot.
import unicode

// Two spellings are one plot if they have the same key. The clerk can't see how `Row 1` differs
// from `Row 1` with a no-break space, and a burial under one has to hold the other.
pub fn key(name: Str) -> Text {
  // Most names have nothing to replace, and this is called for every row.
  if name.bytes.all(b => b is ' '..='~') and not name.contains("  ") {
    return unicode.name_key(name)
  }

  var plain = "", is_after_space = false
  for c in in_ordinary_forms(name).chars {
    shown = plain_char(c) else continue
    if shown != ' ' {
      if is_after_space { plain.push(' ') }
      plain.push_char(shown)
    }

    is_after_space = shown == ' '
  }

  // This comes last, since an invisible character may have kept an accent from its letter.
  unicode.name_key(plain)
}

// Spells out Roman numerals, and undoes the full and half widths that East Asian keyboards type.
// NFKC isn't applied to the rest, since it would make `A1²` the same as `A12`.
fn in_ordinary_forms(name: Str) -> Text {
  var ordinary = ""
  for c in name.chars {
    if c is '\u{2160}'..='\u{217f}' | '\u{ff00}'..='\u{ffef}' {
      ordinary.add(unicode.nfkc("{c}"))
    } else {
      ordinary.push_char(c)
    }
  }

  ordinary
}

// Returns the character that stands for `c` in a key, or none if it's invisible.
fn plain_char(c: Char) -> Char? {
  if c is ' '..='~' { return c }
  if c.is_space() or c == '\u{2800}' { return ' ' }  // That's a Braille cell with no dots.

  // Unicode doesn't class the hyphen bullet, the swung dash or the minus signs with the dashes.
  if c is '\u{2043}' | '\u{2053}' | '\u{207b}' | '\u{208b}' | '\u{2212}' { return '-' }
  if c is '\u{2018}'..='\u{201b}' | '\u{2bc}' { return '\'' }  // Curly apostrophes.
  if c is '\u{201c}'..='\u{201f}' { return '"' }               // Curly quotes.
  if unicode.is_default_ignorable(c) { return none }

  match unicode.category(c) {
    :control | :format => none
    :dash_punctuation => '-'
    else => c
  }
}

// Returns true if there's nothing to see in the name.
pub fn is_missing(name: Str) -> Bool { name.chars.all(c => (plain_char(c) else ' ') == ' ') }

pub spec fn is_same_plot(a: Str, b: Str) -> Bool { key(a) == key(b) }
