// Which spellings of a name are the same plot, and which are too alike to be different ones.
import unicode

// Two spellings are one plot if they have the same key. The clerk can't see how `Row 1` differs
// from `Row 1` with a no-break space, and a burial under one has to hold the other.
pub fn key(name: Str) -> Text {
  // Most names have nothing to replace, and this is called for every row.
  if name.bytes.all(b => b is ' '..='~') and not name.contains("  ") {
    return unicode.name_key(name)
  }

  var plain = "", is_after_space = false
  for c in in_ordinary_forms(name).chars {
    shown = looks_like(c) else continue
    if shown != ' ' {
      if is_after_space { plain.push(' ') }
      plain.push_char(shown)
    }

    is_after_space = shown == ' '
  }

  // This comes last, since an invisible character may have kept an accent from its letter.
  unicode.name_key(plain)
}

// One character of a key, with the accents that are on it.
pub type Glyph { bare: Char, accents: Text }

// Names look alike only if they have the same outline, which ignores alphabets and accents. It
// depends on the key alone, so `α1` is like `A1`, because it's also spelled with a capital alpha.
pub fn outline(name_key: Str) -> Text {
  if name_key.is_ascii() { return name_key }

  var outline = ""
  for letter in glyphs(name_key) { outline.push_char(twin(letter.bare)) }
  outline
}

pub fn glyphs(name_key: Str) -> List<Glyph> {
  var found = List<Glyph>()
  for c in unicode.nfd(name_key).chars {
    if not found.is_empty() and unicode.script(c) is :inherited {
      found[found.size - 1].accents.push_char(c)
    } else {
      found.push(Glyph { bare: c, accents: "" })
    }
  }

  found
}

// Returns true if two names with the same outline may be one plot, typed in two ways. They have to
// be compared as a pair: a Greek `Ϊ` in a word is like both a Latin `Ï` and `I`, which differ.
pub fn may_be_confused(a: [Glyph], b: [Glyph]) -> Bool {
  if a.size != b.size { return false }

  for at, letter in a {
    // Both of these are like a Y, but Kazakh and Mongolian use them as two letters.
    if (letter.bare, b[at].bare) is ('у', 'ү') | ('ү', 'у') { return false }
    if letter.accents == b[at].accents { continue }

    // A lone letter keeps its accents, since a Turkish cemetery may have blocks I and İ.
    are_in_words = is_in_word(a, at) and is_in_word(b, at)
    if not (are_in_words and differ_as_capitals_do(letter, b[at])) { return false }
  }

  true
}

pub proof fn confusion_is_mutual(a: [Glyph], b: [Glyph]) {
  claim may_be_confused(a, b) == may_be_confused(b, a)
}

fn is_in_word(name: [Glyph], at: Size) -> Bool {
  is_letter(name.get(at - 1)) or is_letter(name.get(at + 1))
}

fn is_letter(letter: read Glyph?) -> Bool {
  letter is some(Glyph { bare, .. }) and unicode.is_letter(twin(bare))
}

// Capitals can change the dot of a Turkish i, and the accents of a Greek letter.
fn differ_as_capitals_do(a: Glyph, b: Glyph) -> Bool {
  (is_turkish_i(a) and is_turkish_i(b)) or passes_for_greek(a, b) or passes_for_greek(b, a)
}

fn is_turkish_i(letter: Glyph) -> Bool {
  twin(letter.bare) == 'i' and (letter.accents == "" or letter.accents == "\u{307}")
}

// A Latin `ó` passes for an omicron, but `ö` doesn't, since Greek has no such letter.
fn passes_for_greek(letter: Glyph, greek: Glyph) -> Bool {
  if unicode.script(greek.bare) is not :greek { return false }
  if letter.bare == greek.bare { return true }

  var accented = greek.bare
  for accent in letter.accents.chars {
    accented = unicode.compose_chars(accented, accent) else return false
  }

  true
}

// Takes a small letter to the Latin one whose capital prints the same. README.md lists them.
table twin(letter: Char) -> Char {
  'α' or 'а' => 'a'
  'β' or 'в' => 'b'
  'с'        => 'c'
  'ð'        => 'đ'
  'ә'        => 'ə'
  'ε' or 'е' => 'e'
  'η' or 'н' => 'h'
  'ι' or 'і' => 'i'
  'ı'        => 'i'
  'ј'        => 'j'
  'κ' or 'к' => 'k'
  'μ' or 'м' => 'm'
  'ν'        => 'n'
  'ο' or 'о' => 'o'
  'ρ' or 'р' => 'p'
  'ԛ'        => 'q'
  'ѕ'        => 's'
  'τ' or 'т' => 't'
  'χ' or 'х' => 'x'
  'υ' or 'у' => 'y'
  'ү'        => 'y'
  'ζ'        => 'z'
  'γ'        => 'г'  // These three have no Latin twin.
  'π'        => 'п'
  'φ'        => 'ф'
  'ー'       => '-'  // A Japanese keyboard's hyphen key types this vowel mark.
  else       => letter
}

// Returns true if there's nothing to see in the name.
pub fn is_missing(name: Str) -> Bool { name.chars.all(c => (looks_like(c) else ' ') == ' ') }

// Spells out Roman numerals, and undoes the full and half widths that East Asian keyboards type.
// NFKC isn't applied to the rest, since it would make `A1²` the same as `A12`.
fn in_ordinary_forms(name: Str) -> Text {
  var ordinary = ""
  for c in name.chars {
    if c is '\u{2160}'..='\u{217f}' | '\u{ff00}'..='\u{ffef}' {
      ordinary.add(unicode.nfkc("{c}"))
    } else {
      ordinary.push_char(c)
    }
  }

  ordinary
}

// Returns the ordinary character that `c` passes for, or none if it's invisible.
fn looks_like(c: Char) -> Char? {
  if c is ' '..='~' { return c }
  if c.is_space() or c == '\u{2800}' { return ' ' }  // That's a Braille cell with no dots.

  // Unicode doesn't class the hyphen bullet, the swung dash or the minus signs with the dashes.
  if c is '\u{2043}' | '\u{2053}' | '\u{207b}' | '\u{208b}' | '\u{2212}' { return '-' }
  if c is '\u{2018}'..='\u{201b}' | '\u{2bc}' { return '\'' }  // Curly apostrophes.
  if c is '\u{201c}'..='\u{201f}' { return '"' }               // Curly quotes.
  if unicode.is_default_ignorable(c) { return none }

  match unicode.category(c) {
    :control | :format => none
    :dash_punctuation => '-'
    else => c
  }
}
