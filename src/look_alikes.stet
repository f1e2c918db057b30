// Refuses a file in which two plots have names that look alike, as a Latin and a Cyrillic `A1` do.
part look_alikes/letters

import unicode
import ./names { is_same_plot }
import ./register { Entry, InvalidFile, Mistake }

// Names that look alike may be one plot or two. Parting one plot could free a grave too soon, and
// joining two would lose one and give its renewals to the other, so the clerk has to say which.
pub fn check(entries: [Entry]) {
  claim succeeds == can_tell_apart(entries)

  var mistakes = List<Mistake>()
  groups = entries.group_by(entry => outline(names.key(entry.plot)))
  for shape, rows in groups {
    invariant if mistakes.is_empty() {
      every a in entries {
        _rest.has(outline(names.key(a.plot))) or every b in entries {
          if is_alike(a.plot, b.plot) { is_same_plot(a.plot, b.plot) }
        }
      }
    } else {
      not can_tell_apart(entries)
    }

    prove rows == entries.filter(entry => outline(names.key(entry.plot)) == shape)

    // Nearly every outline belongs to just one plot.
    key = names.key(rows[0].plot)
    if rows.any(row => names.key(row.plot) != key) { mistakes.append(compare_in_pairs(rows)) }
  }

  if not mistakes.is_empty() { fail InvalidFile { mistakes } }
}

// A plot's name, with the first row that has it.
data Spelling { key: Text, glyphs: List<Glyph>, row: Entry }

fn compare_in_pairs(rows: [Entry]) -> List<Mistake> {
  claim if have_one_outline(rows) { result.is_empty() == can_tell_apart(rows) }

  spellings = rows
    .group_by(row => names.key(row.plot))
    .map((key, own) => Spelling { key, glyphs: glyphs(key), row: own[0] })

  prove every spelling in spellings {
    spelling.glyphs == glyphs(spelling.key)
      and any row in rows { spelling.key == names.key(row.plot) }
  }

  var mistakes = List<Mistake>()
  for at, first in spellings {
    invariant mistakes.is_empty() == every a in spellings[..at] {
      every b in spellings {
        a.key == b.key or not may_be_confused(glyphs(a.key), glyphs(b.key))
      }
    }

    found = spellings.find_where(other => {
      other.key != first.key and may_be_confused(first.glyphs, other.glyphs)
    }) else continue

    proof confusion_is_mutual(first.glyphs, spellings[found].glyphs)
    if found < at { continue }  // Names that are all alike make one mistake, with the earliest.

    other = spellings[found].row
    mistakes.push(Mistake {
      source: other.event.source,
      message: "plot {other.plot}: it could be {first.row.plot} on {first.row.event.source.text()}, "
        + "typed with other letters: copy one name over the other, or make them plainly different",
    })
  }

  mistakes
}

// The rules, for proofs.

// A reader could take one name for the other, whether or not they're the same plot.
pub spec fn is_alike(a: Str, b: Str) -> Bool {
  outline(names.key(a)) == outline(names.key(b))
    and may_be_confused(glyphs(names.key(a)), glyphs(names.key(b)))
}

pub spec fn can_tell_apart(entries: [Entry]) -> Bool {
  every a in entries {
    every b in entries {
      if is_alike(a.plot, b.plot) { is_same_plot(a.plot, b.plot) }
    }
  }
}

spec fn have_one_outline(rows: [Entry]) -> Bool {
  every a in rows {
    every b in rows { outline(names.key(a.plot)) == outline(names.key(b.plot)) }
  }
}
