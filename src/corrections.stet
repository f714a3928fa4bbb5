// Her own word on a part of the day. It's stored apart from the reports and applied after them, so
// that no report can undo it.
import ./account { Entry }
import ./projects { Owner }

// It includes `from`, and not `to`.
pub data Correction { from: Int, to: Int, owner: Owner } where from < to

// The owner that she last gave a second. The corrections are in the order that she made them.
pub spec fn latest_owner(corrections: [Correction], second: Int) -> Owner? {
  last = corrections.last() else return none
  if last.from <= second < last.to {
    last.owner
  } else {
    latest_owner(corrections[..corrections.size - 1], second)
  }
}

// Returns the owner that she last gave each second of from..to. A correction that she has replaced
// leaves no trace.
pub fn latest_owners(corrections: [Correction], from: Int, to: Int) -> List<Owner?> {
  require from <= to
  claim result.size == to - from
  claim every i in 0..result.size { result[i] == latest_owner(corrections, from + i) }

  var corrected_owners = List.filled<Owner?>(to - from, none)
  for correction in corrections { overwrite(edit corrected_owners, from, correction) }

  corrected_owners
}

pub fn apply(edit entries: List<Entry>, corrected_owners: [Owner?]) {
  require corrected_owners.size == entries.size
  claim entries.size == (old entries).size

  // A corrected second has the owner that she gave it, and any other is left alone.
  claim every i in 0..entries.size {
    if corrected_owners[i] is some(owner) {
      entries[i].owner == owner
    } else {
      entries[i] == (old entries)[i]
    }
  }

  for i, corrected_owner in corrected_owners {
    if corrected_owner is some(owner) { entries[i] = corrected(entries[i], owner) }
  }
}

fn overwrite(edit corrected_owners: List<Owner?>, start: Int, correction: Correction) {
  claim corrected_owners.size == (old corrected_owners).size
  claim every i in 0..corrected_owners.size {
    corrected_owners[i]
      == if correction.from <= start + i < correction.to {
        some(correction.owner)
      } else {
        (old corrected_owners)[i]
      }
  }

  for i in max(correction.from - start, 0)..min(correction.to - start, corrected_owners.size) {
    corrected_owners[i] = correction.owner
  }
}

// If she says that she wasn't working, no screen had her attention either.
fn corrected(entry: Entry, owner: Owner) -> Entry {
  focus = match owner {
    :project(_) => entry.focus
    :away => :away
    :unknown => :unknown
  }

  Entry { owner, basis: :corrected, focus }
}
