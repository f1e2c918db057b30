import ./helpers { chars_with, date }
import ./report

// Returns true if a cemetery with a lease under each of these names has that many plots.
fn are_apart(spellings: [Text]) -> Bool {
  lease = helpers.history(["lease 2000-01-01 5"])[0]
  entries = spellings.map(plot => Entry { plot, event: lease })
  plots = report.standings(entries, date("2027-01-06")) catch _ { return false }
  plots.size == spellings.size
}

// Returns true if the names are one plot, or get the file refused.
fn are_alike(a: Str, b: Str) -> Bool { not are_apart([a, b]) }

// Each group's capitals print alike. README.md has the same list.
const twins: List<Text> = [
  "AΑА", "BΒВ", "CС", "EΕЕ", "HΗН", "IΙІ", "JЈ", "KΚК", "MΜМ", "NΝ", "OΟО", "PΡР", "QԚ", "SЅ",
  "TΤТ", "XΧХ", "YΥУ", "YΥҮ", "ZΖ", "ΓГ", "ΠП", "ΦФ", "ËЁ", "ĐÐ", "ƏӘ",
]

test "letters are alike just when their capitals print alike" {
  letters = twins.join("").char_list()
  for a in letters {
    for b in letters {
      are_twins = twins.any(group => group.contains("{a}") and group.contains("{b}"))
      expect are_alike("Row {a}-1", "Row {b}-1") == are_twins
      expect are_alike("{a}", unicode.lower("{b}")) == are_twins
    }
  }
}

test "every small letter in Unicode is like its own capital" {
  for small in chars_with("Lowercase") {
    expect are_alike("{small}-1", "{unicode.upper_char(small)}-1")
  }
}

test "a Japanese keyboard's long vowel mark is like a hyphen" {
  expect are_alike(each("Ａー１", "Aｰ1"), "A-1")
}

test "a cemetery can use every letter of its alphabet" {
  alphabet = each(
    "ABCDEFGHIJKLMNOPQRSTUVWXYZÅÄÖ0123456789",
    "ΑΒΓΔΕΖΗΘΙΚΛΜΝΞΟΠΡΣΤΥΦΧΨΩ",
    "АБВГҐДЂЕЁЄЖЗЅИІЇЙЈКЛЉМНЊОПРСТЋУЎФХЦЧЏШЩЪЫЬЭЮЯ",
    "АӘБВГҒДЕЁЖЗИЙКҚЛМНҢОӨПРСТУҰҮФХҺЦЧШЩЪЫІЬЭЮЯ",
    "ABCÇDEƏFGĞHIİJKLMNOÖPQRSŞTUÜVXYZ",
    "AĂÂBCDĐEÊGHIKLMNOÔƠPQRSTUƯVXY",
  ).char_list()
  (before, after) = each(("", ""), ("", "1"), ("Blok ", "-1"))
  expect are_apart(alphabet.map(letter => "{before}{letter}{after}"))
}

// These languages write some capitals in their own way.
table Letter     | small: Str | capital: Str {
  plain          | "k"        | "K"
  sharp_s        | "ß"        | "SS"
  turkish_dotted | "i"        | "İ"
  turkish_bare   | "ı"        | "I"
  turkish_s      | "ş"        | "Ş"
  greek_accented | "έ"        | "Ε"
  greek_iota     | "ί"        | "Ι"
  greek_two_dots | "ΐ"        | "Ϊ"
  greek_final_s  | "ς"        | "Σ"
  cyrillic       | "й"        | "Й"
}

test "a word in capitals is like the same word in small letters" (
  first: Letter,
  rest: List<Letter>,
  last: Letter,
) {
  word = [first] + rest + [last]
  (before, after) = each(("", ""), ("Ada ", "-1"))
  small = word.map(letter => letter.small).join("")
  capitals = word.map(letter => letter.capital).join("")
  expect are_alike("{before}{capitals}{after}", "{before}{small}{after}")
}

// None, a grave, an acute, a breve, a dot, two dots, and two dots under an acute.
const accents: List<Text> = [
  "",
  "\u{300}",
  "\u{301}",
  "\u{306}",
  "\u{307}",
  "\u{308}",
  "\u{308}\u{301}",
]

test "letters that are alike alone are alike wherever they stand" {
  group = each(twins).char_list()
  for (first, second) in group.flat_map(one => group.map(other => (one, other))) {
    for accent in accents {
      (a, b) = ("{first}{accent}", "{second}{accent}")
      expect are_alike(a, b)
      for (before, after) in [("Ν", "τος 1"), ("All", ""), ("", "ж"), ("Ada ", "-1")] {
        expect are_alike("{before}{a}{after}", "{before}{b}{after}")
      }

      expect are_alike("{a}ー1", "{b}-1")
    }
  }
}

// Two ways to type one letter of a word.
table Slip        | one: Str  | other: Str {
  same            | "é"       | "É"
  plain_twin      | "A"       | "\u{410}"
  accented_twin   | "\u{3cc}" | "ó"
  cyrillic_twin   | "\u{3aa}" | "\u{407}"
  greek_capital   | "ώ"       | "Ω"
  twin_of_small   | "ó"       | "\u{39f}"
  twin_of_capital | "ΐ"       | "Ï"
  kazakh_u        | "Y"       | "\u{4ae}"
  russian_u       | "Y"       | "\u{423}"
  turkish_capital | "i"       | "İ"
}

test "words are alike however many kinds of slip they have" (slips: List<(Slip, Bool)>) {
  var a = "W", b = "W"
  for (slip, is_swapped) in slips {
    a.add(if is_swapped { slip.other } else { slip.one })
    b.add(if is_swapped { slip.one } else { slip.other })
  }

  expect are_alike(a, b)
}

test "an accent tells words apart, unless it's one that a Greek capital drops" {
  expect are_apart(["Allée", "ALLEE", "Allèe", "Allëe", "Зайка", "Заика", "Ёлка", "Елка"])
  expect are_apart(["Allée Τομέας", "ALLEE Τομέας", "Νότος", "Νöτος", "Ά1", "Α1", "Ä1"])
}
