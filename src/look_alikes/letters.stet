// Which letters look alike, and where in a name.
part of look_alikes

// One character of a key, with the accents that are on it.
type Glyph { bare: Char, accents: Text }

// Names look alike only if they have the same outline, which ignores alphabets and accents. It
// depends on the key alone, so `α1` is like `A1`, because it's also spelled with a capital alpha.
fn outline(name_key: Str) -> Text {
  if name_key.is_ascii() { return name_key }

  var shape = ""
  for letter in glyphs(name_key) { shape.push_char(twin(letter.bare)) }
  shape
}

fn glyphs(name_key: Str) -> List<Glyph> {
  var found = List<Glyph>()
  for c in unicode.nfd(name_key).chars {
    if not found.is_empty() and unicode.script(c) is :inherited {
      found[found.size - 1].accents.push_char(c)
    } else {
      found.push(Glyph { bare: c, accents: "" })
    }
  }

  found
}

// Returns true if two names with the same outline may be one plot, typed in two ways. They have to
// be compared as a pair: a Greek `Ϊ` in a word is like both a Latin `Ï` and `I`, which differ.
fn may_be_confused(a: [Glyph], b: [Glyph]) -> Bool {
  if a.size != b.size { return false }

  for at, letter in a {
    // Both of these are like a Y, but Kazakh and Mongolian use them as two letters.
    if (letter.bare, b[at].bare) is ('у', 'ү') | ('ү', 'у') { return false }
    if letter.accents == b[at].accents { continue }

    // A lone letter keeps its accents, since a Turkish cemetery may have blocks I and İ.
    are_in_words = is_in_word(a, at) and is_in_word(b, at)
    if not (are_in_words and differ_as_capitals_do(letter, b[at])) { return false }
  }

  true
}

pub proof fn confusion_is_mutual(a: [Glyph], b: [Glyph]) {
  claim may_be_confused(a, b) == may_be_confused(b, a)
}

fn is_in_word(name: [Glyph], at: Size) -> Bool {
  is_letter(name.get(at - 1)) or is_letter(name.get(at + 1))
}

fn is_letter(letter: read Glyph?) -> Bool {
  letter is some(Glyph { bare, .. }) and unicode.is_letter(twin(bare))
}

// Capitals can change the dot of a Turkish i, and the accents of a Greek letter.
fn differ_as_capitals_do(a: Glyph, b: Glyph) -> Bool {
  (is_turkish_i(a) and is_turkish_i(b)) or passes_for_greek(a, b) or passes_for_greek(b, a)
}

fn is_turkish_i(letter: Glyph) -> Bool {
  twin(letter.bare) == 'i' and (letter.accents == "" or letter.accents == "\u{307}")
}

// A Latin `ó` passes for an omicron, but `ö` doesn't, since Greek has no such letter.
fn passes_for_greek(letter: Glyph, greek: Glyph) -> Bool {
  if unicode.script(greek.bare) is not :greek { return false }
  if letter.bare == greek.bare { return true }

  var accented = greek.bare
  for accent in letter.accents.chars {
    accented = unicode.compose_chars(accented, accent) else return false
  }

  true
}

// Takes a small letter to the Latin one whose capital prints the same. README.md lists them.
table twin(letter: Char) -> Char {
  'α' or 'а' => 'a'
  'β' or 'в' => 'b'
  'с'        => 'c'
  'ð'        => 'đ'
  'ә'        => 'ə'
  'ε' or 'е' => 'e'
  'η' or 'н' => 'h'
  'ι' or 'і' => 'i'
  'ı'        => 'i'
  'ј'        => 'j'
  'κ' or 'к' => 'k'
  'μ' or 'м' => 'm'
  'ν'        => 'n'
  'ο' or 'о' => 'o'
  'ρ' or 'р' => 'p'
  'ԛ'        => 'q'
  'ѕ'        => 's'
  'τ' or 'т' => 't'
  'χ' or 'х' => 'x'
  'υ' or 'у' => 'y'
  'ү'        => 'y'
  'ζ'        => 'z'
  'γ'        => 'г'  // These three have no Latin twin.
  'π'        => 'п'
  'φ'        => 'ф'
  'ー'       => '-'  // A Japanese keyboard's hyphen key types this vowel mark.
  else       => letter
}
