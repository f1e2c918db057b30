import ./helpers { chars_with }

test "spellings that print alike are one plot" {
  spelling = each(
    "ROW 1",
    " Row 1\u{a0}",
    "Row\u{a0}1",
    "Row\u{202f}1",
    "Row\u{3000}1",
    "Row\u{2800}1",
    "Row\t1",
    "Row  1",
    "Row 1\u{200b}",
    "Row 1 \u{200b}",
    "Row \u{200b} 1",
    "\u{feff}Row 1",
    "\u{200e}Row 1\u{202c}",
    "Ro\u{ad}w 1\u{fe0f}",
    "Row 1\u{1}",
    "Row 1\u{fff9}",
  )
  expect key(spelling) == key("Row 1")
}

test "a word processor's dashes and apostrophes are the keyboard's" {
  expect key("A{each("\u{2010}", "\u{2011}", "\u{2013}", "\u{2014}", "\u{2015}", "\u{2212}")}1")
    == key("A-1")
  expect key("St Ann{each("\u{2018}", "\u{2019}")}s 4") == key("St Ann's 4")
}

test "every dash is a hyphen" {
  for dash in chars_with("Dash") + chars_with("Dash_Punctuation") + ['\u{2043}'] {
    expect key("A{dash}1") == key("A-1")
  }
}

test "every curly quote is a straight one" {
  for c in "\u{2018}\u{2019}\u{201a}\u{201b}\u{2bc}".chars { expect key("Ann{c}s") == key("Ann's") }
  for c in "\u{201c}\u{201d}\u{201e}\u{201f}".chars { expect key("{c}Oak{c}") == key("\"Oak\"") }
}

test "a name is the same at any width" (name: Text) {
  var wide = ""
  for c in name.chars {
    wide.push_char(
      if c is '!'..='~' {
        Char.of(u32(Int(c) + 0xfee0)) else panic("ASCII has full-width forms")
      } else {
        c
      }
    )
  }

  expect key(wide) == key(name)
  expect key("ｶﾞ-1") == key("ガ-1")
}

test "a Roman numeral that's one character is its letters" {
  numerals = "I II III IV V VI VII VIII IX X XI XII L C D M".words().list()
  for at, numeral in each("ⅠⅡⅢⅣⅤⅥⅦⅧⅨⅩⅪⅫⅬⅭⅮⅯ", "ⅰⅱⅲⅳⅴⅵⅶⅷⅸⅹⅺⅻⅼⅽⅾⅿ").char_list() {
    expect key("{numeral}-1") == key("{numerals[at]}-1")
  }
}

test "an accent matches however it was typed" {
  expect key(each("e\u{301}1", "E\u{200b}\u{301}1")) == key("É1")
}

test "names that a reader can tell apart are different plots" {
  names = [
    "A1", "A-1", "A 1", "A.1", "A01", "Á1", "α1", "A12", "A1 2", "A1²", "A1-2", "A1'", "東1", "西1",
  ]
  expect Set.of(names.map(name => key(name))).size == names.size
}

// Few characters, so that spaces often meet each other and the ends of the name.
table Piece | plain: Str | disguised: Str {
  letter    | "a"        | "A"
  accented  | "é"        | "E\u{301}"
  digit     | "1"        | "1\u{2060}"
  hyphen    | "-"        | "\u{2011}"
  space     | " "        | "\u{a0}"
  nothing   | ""         | "\u{200b}"
}

test "a name's key is its plain words, however it's disguised" (pieces: List<(Piece, Bool)>) {
  plain = pieces.map(((piece, _)) => piece.plain).join("")
  typed = pieces
    .map(((piece, is_disguised)) => if is_disguised { piece.disguised } else { piece.plain })
    .join("")
  expect key(typed) == plain.words().list().join(" ")
  expect is_missing(typed) == plain.is_blank()
}

// The zero-width space takes even a plain name past the shortcut in `key`.
test "an invisible character changes no key" (name: Text) {
  expect key(name + "\u{200b}") == key(name)
}
