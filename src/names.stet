// Which spellings of a name are the same plot, and which are too alike to be different ones.
import unicode

// Two spellings are one plot if they have the same key. The clerk can't see how `Row 1` differs
// from `Row 1` with a no-break space, and a burial under one has to hold the other.
pub fn key(name: Str) -> Text {
  // Most names have nothing to replace, and this is called for every row.
  if name.bytes.all(b => b is ' '..='~') and not name.contains("  ") {
    return unicode.name_key(name)
  }

  var plain = "", is_after_space = false
  for c in in_ordinary_forms(name).chars {
    shown = looks_like(c) else continue
    if shown != ' ' {
      if is_after_space { plain.push(' ') }
      plain.push_char(shown)
    }

    is_after_space = shown == ' '
  }

  // This comes last, since an invisible character may have kept an accent from its letter.
  unicode.name_key(plain)
}

// Two plots with the same likeness may be one, typed in two ways. It depends on the key alone,
// so `α1` is like `A1`, because it's also spelled with a capital alpha.
pub fn likeness(name: Str) -> Text {
  name_key = key(name)
  if name_key.is_ascii() { return name_key }

  var likeness = ""
  decomposed = unicode.nfd(name_key)
  letters = unicode.graphemes(decomposed).list()
  for at, letter in letters {
    // A lone letter keeps its marks, since a Turkish cemetery may have blocks I and İ.
    is_in_word = is_letter(letters.get(at - 1)) or is_letter(letters.get(at + 1))
    plain = if is_in_word { as_in_either_case(letter) } else { letter }
    for c in plain.chars { likeness.push_char(twin(c)) }
  }

  likeness
}

fn is_letter(grapheme: Str?) -> Bool {
  grapheme is some(text) and text.chars.any(c => unicode.is_letter(c))
}

// Drops what capitals can change: the dot of a Turkish i, and the accents of a Greek letter.
fn as_in_either_case(letter: Str) -> Str {
  if letter == "ı" or letter == "i\u{307}" { return "i" }
  (bare, _) = unicode.split_prefix_where(letter, c => unicode.script(c) is :greek)
  if bare.is_empty() { letter } else { bare }
}

// Takes a small Greek or Cyrillic letter to the Latin one whose capital prints the same.
table twin(letter: Char) -> Char {
  'α' or 'а' => 'a'
  'β' or 'в' => 'b'
  'с'        => 'c'
  'ε' or 'е' => 'e'
  'η' or 'н' => 'h'
  'ι' or 'і' => 'i'
  'ј'        => 'j'
  'κ' or 'к' => 'k'
  'μ' or 'м' => 'm'
  'ν'        => 'n'
  'ο' or 'о' => 'o'
  'ρ' or 'р' => 'p'
  'ѕ'        => 's'
  'τ' or 'т' => 't'
  'χ' or 'х' => 'x'
  'υ' or 'у' => 'y'
  'ζ'        => 'z'
  'γ'        => 'г'  // These three have no Latin twin.
  'π'        => 'п'
  'φ'        => 'ф'
  'ー'       => '-'  // A Japanese keyboard's hyphen key types this vowel mark.
  else       => letter
}

// Returns true if there's nothing to see in the name.
pub fn is_missing(name: Str) -> Bool { name.chars.all(c => (looks_like(c) else ' ') == ' ') }

// Spells out Roman numerals, and undoes the full and half widths that East Asian keyboards type.
// NFKC isn't applied to the rest, since it would make `A1²` the same as `A12`.
fn in_ordinary_forms(name: Str) -> Text {
  var ordinary = ""
  for c in name.chars {
    if c is '\u{2160}'..='\u{217f}' | '\u{ff00}'..='\u{ffef}' {
      ordinary.add(unicode.nfkc("{c}"))
    } else {
      ordinary.push_char(c)
    }
  }

  ordinary
}

// Returns the ordinary character that `c` passes for, or none if it's invisible.
fn looks_like(c: Char) -> Char? {
  if c is ' '..='~' { return c }
  if c.is_space() or c == '\u{2800}' { return ' ' }  // That's a Braille cell with no dots.

  // Unicode doesn't class the hyphen bullet, the swung dash or the minus signs with the dashes.
  if c is '\u{2043}' | '\u{2053}' | '\u{207b}' | '\u{208b}' | '\u{2212}' { return '-' }
  if c is '\u{2018}'..='\u{201b}' | '\u{2bc}' { return '\'' }  // Curly apostrophes.
  if c is '\u{201c}'..='\u{201f}' { return '"' }               // Curly quotes.
  if unicode.is_default_ignorable(c) { return none }

  match unicode.category(c) {
    :control | :format => none
    :dash_punctuation => '-'
    else => c
  }
}
