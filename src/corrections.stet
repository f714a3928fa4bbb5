// Her own word on a part of the day. It's stored apart from the reports and applied after them, so
// that no report can undo it.
import ./account { Entry }
import ./projects { Owner }

// It includes `from`, and not `to`.
pub data Correction { from: Int, to: Int, owner: Owner } where from < to

// What she last said about a second. The corrections are in the order that she made them.
pub spec fn last_word(corrections: [Correction], second: Int) -> Owner? {
  last = corrections.last() else return none
  if last.from <= second < last.to {
    last.owner
  } else {
    last_word(corrections[..corrections.size - 1], second)
  }
}

// Returns what she last said about each second of from..to. A correction that she has replaced
// leaves no trace.
pub fn last_words(corrections: [Correction], from: Int, to: Int) -> List<Owner?> {
  require from <= to
  claim result.size == to - from
  claim every i in 0..result.size { result[i] == last_word(corrections, from + i) }

  var words = List.filled<Owner?>(to - from, none)
  for correction in corrections { overwrite(edit words, from, correction) }

  words
}

pub fn apply(edit entries: List<Entry>, words: [Owner?]) {
  require words.size == entries.size
  claim entries.size == (old entries).size

  // A corrected second has the owner that she gave it, and any other is left alone.
  claim every i in 0..entries.size {
    if words[i] is some(owner) { entries[i].owner == owner } else { entries[i] == (old entries)[i] }
  }

  for i, word in words {
    if word is some(owner) { entries[i] = corrected(entries[i], owner) }
  }
}

fn overwrite(edit words: List<Owner?>, start: Int, correction: Correction) {
  claim words.size == (old words).size
  claim every i in 0..words.size {
    words[i]
      == if correction.from <= start + i < correction.to {
        some(correction.owner)
      } else {
        (old words)[i]
      }
  }

  for i in max(correction.from - start, 0)..min(correction.to - start, words.size) {
    words[i] = correction.owner
  }
}

// If she says that she wasn't working, no screen had her attention either.
fn corrected(entry: Entry, owner: Owner) -> Entry {
  focus = match owner {
    :project(_) => entry.focus
    :away => :away
    :unknown => :unknown
  }

  Entry { owner, basis: :corrected, focus }
}
