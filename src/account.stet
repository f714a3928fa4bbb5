// Gives each second its one owner, and adds them up.
import ./attention { Focus, Sight }
import ./labels { LabelId }
import ./projects { Owner, ProjectId }
import ./sorting { Meaning }

// One second of the account.
pub data Entry { owner: Owner, focus: Focus }

// `meanings` has every label that's in a focus.
pub fn assign(focuses: [Focus], meanings: Map<LabelId, Meaning>) -> List<Entry> {
  claim result.size == focuses.size

  focuses.map(focus => Entry { owner: owner_of(focus, meanings), focus })
}

fn owner_of(focus: Focus, meanings: Map<LabelId, Meaning>) -> Owner {
  match focus {
    :away => :away
    :unknown => :unknown
    :call(sight) => :project(ruled_project(sight, meanings) else projects.calls)
    :window(sight) => :project(ruled_project(sight, meanings) else return :unknown)
  }
}

fn ruled_project(sight: Sight, meanings: Map<LabelId, Meaning>) -> ProjectId? {
  match meanings.get(sight.label) else panic("every label has a meaning") {
    :clear(project) | :several(project, _) => project
    :unlisted => none
  }
}

pub fn add_up(edit totals: Map<Owner, Int>, entries: [Entry]) {
  // No second is dropped or counted twice, and each goes to its own owner.
  claim totals.values().sum() == (old totals).values().sum() + entries.size
  claim every owner: Owner {
    (totals.get(owner) else 0)
      == ((old totals).get(owner) else 0) + entries.count(entry => entry.owner == owner)
  }

  for entry in entries { totals.get_or_insert(entry.owner, 0) += 1 }
}
