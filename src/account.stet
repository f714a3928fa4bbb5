// Gives each second its one owner, and adds them up.
import ./attention { Focus, Sight }
import ./labels { LabelId }
import ./projects { Owner, ProjectId }
import ./sorting { Meaning }

// Clear work says something about an ambiguous window for this many seconds on either side.
pub const reach = 900

// A window that no rule mentions joins the work around it only if she's back within this many.
const max_detour = 300

// Why a second has its owner.
pub type Basis =
  | corrected  // She said so herself.
  | rule       // One of her rules says so.
  | context    // The surrounding work says so.
  | unsorted   // Neither says anything about this window or call.
  | absent     // She wasn't at a screen, or there's no telling.

// One second of the account.
pub data Entry { owner: Owner, basis: Basis, focus: Focus }

// What a second tells the windows around it.
type Clue =
  | work(ProjectId)  // It's clear work on that project.
  | nothing          // They look past it.
  | gap              // It's a call or an absence, which ends the thread of her work.

// The nearest second of clear work on one side.
data Neighbor { project: ProjectId, distance: Int }

// Absence is never charged to a project, and what her rules settle is always charged to theirs.
spec fn follows_her_rules(entry: Entry, meanings: Map<LabelId, Meaning>) -> Bool {
  match entry.focus {
    :away => entry.owner is :away
    :unknown => entry.owner is :unknown
    :call(sight) => match meanings.get(sight.label) {
      some(:clear(project)) | some(:several(project, _)) => entry.owner == :project(project)
      else => entry.owner == :project(projects.calls)
    }
    :window(sight) => match meanings.get(sight.label) {
      some(:clear(project)) => entry.owner == :project(project)
      some(:several(first, others)) =>
        entry.owner is :project(project) and (project == first or others.has(project))
      else => entry.owner is not :away
    }
  }
}

// Outside a call, that's what she corrected it to once its time has come. Its window has a say only
// if she hasn't corrected it at all.
spec fn is_clear_work(
  project: ProjectId,
  focus: Focus,
  meanings: Map<LabelId, Meaning>,
  corrected_owner: Owner?,
  is_past: Bool,
) -> Bool {
  if corrected_owner is some(owner) {
    return is_past and owner == :project(project) and focus is not :call(_)
  }

  focus is :window(sight) and meanings.get(sight.label) is some(:clear(id)) and id == project
}

// Whether the neighbor of the second at `index`, if it has one, is real. `side` is -1 or 1.
spec fn is_real(neighbor: Neighbor?, clues: [Clue], index: Int, side: Int) -> Bool {
  it = neighbor else return true
  1 <= it.distance <= 900
    and clues.get(index + side * it.distance) is some(:work(project))
    and project == it.project
}

spec fn is_near_work(entry: Entry, clues: [Clue], index: Int) -> Bool {
  entry.owner is :project(project)
    and any j, clue in clues { index - 900 <= j <= index + 900 and clue == :work(project) }
}

// `meanings` has every label that's in a focus. `corrected_owners` has an item for each second,
// which is used here only to steer the others, and the first `passed` seconds are in the past. The
// entries within `reach` of either end lack some of their surroundings.
pub fn assign(
  focuses: [Focus],
  meanings: Map<LabelId, Meaning>,
  corrected_owners: [Owner?],
  passed: Int,
) -> List<Entry> {
  require corrected_owners.size == focuses.size
  claim result.size == focuses.size
  claim every i, entry in result {
    entry.focus == focuses[i] and follows_her_rules(entry, meanings)
  }

  // The surrounding work only ever gives a window the project of clear work within 15 minutes.
  claim every i, entry in result {
    if entry.basis is :context {
      entry.owner is :project(project) and any j, focus in focuses {
        i - 900 <= j <= i + 900
          and is_clear_work(project, focus, meanings, corrected_owners[j], j < passed)
      }
    }
  }

  clues = List.filled_by(
    focuses.size,
    i => clue_from(focuses[i], meanings, corrected_owners[i], i < passed),
  )
  var afters = List<Neighbor?>(), after: Neighbor? = none
  for index, clue in reverse clues {
    invariant afters.size == clues.size - index and is_real(after, clues, index - 1, 1)
    invariant every k, it in afters { is_real(it, clues, clues.size - 1 - k, 1) }

    afters.push(after)
    after = step_past(clue, after)
  }

  afters.reverse()
  var entries = List<Entry>(), before: Neighbor? = none
  for index, focus in focuses {
    invariant every i, entry in entries {
      entry.focus == focuses[i] and follows_her_rules(entry, meanings)
    }

    invariant is_real(before, clues, index, -1)
    invariant every i, entry in entries {
      entry.basis is not :context or is_near_work(entry, clues, i)
    }

    prove is_real(afters[index], clues, index, 1)
    (owner, basis) = match focus {
      :away => (Owner.away, Basis.absent)
      :unknown => (Owner.unknown, Basis.absent)
      :call(sight) => owner_of_call(meaning_of(sight, meanings))
      :window(sight) => owner_of_window(meaning_of(sight, meanings), before, afters[index])
    }

    entries.push(Entry { owner, basis, focus })
    before = step_past(clues[index], before)
  }

  entries
}

fn meaning_of(sight: Sight, meanings: Map<LabelId, Meaning>) -> read Meaning {
  meanings.get(sight.label) else panic("every label has a meaning")
}

fn clue_from(
  focus: Focus,
  meanings: Map<LabelId, Meaning>,
  corrected_owner: Owner?,
  is_past: Bool,
) -> Clue {
  claim if result is :work(project) {
    is_clear_work(project, focus, meanings, corrected_owner, is_past)
  }

  // A correction says whose time it was, and doesn't deny that there was a call.
  if focus is :call(_) { return :gap }
  if corrected_owner is some(owner) and is_past {
    return if owner is :project(id) { :work(id) } else { :gap }
  }

  :window(sight) = focus else return :gap

  // A report can reach a little into the future, where her correction doesn't steer yet.
  if corrected_owner is none and meaning_of(sight, meanings) is :clear(id) {
    :work(id)
  } else {
    :nothing
  }
}

// Given one second's neighbor, returns that of the second beyond it.
fn step_past(clue: Clue, neighbor: Neighbor?) -> Neighbor? {
  if clue is :gap { return none }
  if clue is :work(project) { return Neighbor { project, distance: 1 } }
  nearest = try neighbor
  if nearest.distance < reach {
    Neighbor { ..nearest, distance: nearest.distance + 1 }
  } else {
    none
  }
}

// A call may be about anything, so the surrounding work says nothing about it.
fn owner_of_call(meaning: Meaning) -> (Owner, Basis) {
  match meaning {
    :clear(project) | :several(project, _) => (:project(project), :rule)
    :shared | :unlisted => (:project(projects.calls), :unsorted)
  }
}

fn owner_of_window(meaning: Meaning, before: Neighbor?, after: Neighbor?) -> (Owner, Basis) {
  // The surrounding work never overrules her.
  claim if meaning is :clear(project) { result.0 == :project(project) }
  claim if meaning is :several(first, others) {
    result.0 is :project(project) and (project == first or others.has(project))
  }

  // Without a rule, no project is charged unless she was working on it just before or after.
  claim if meaning is :shared | :unlisted and result.0 is :project(project) {
    before?.project == project or after?.project == project
  }

  match meaning {
    :clear(project) => (:project(project), :rule)
    :several(first, others) => {
      for neighbor in [before, after] {
        project = neighbor?.project else continue
        if project == first or others.has(project) { return (:project(project), :context) }
      }

      (:project(first), :rule)
    }
    :shared => from_context(before?.project else after?.project)
    :unlisted => from_context(detour_from(before, after))
  }
}

fn from_context(project: ProjectId?) -> (Owner, Basis) {
  if project is some(id) { (:project(id), :context) } else { (:unknown, :unsorted) }
}

// Returns the project that she left and soon came back to.
fn detour_from(before: Neighbor?, after: Neighbor?) -> ProjectId? {
  (left, resumed) = (try before, try after)
  is_brief = left.distance + resumed.distance - 1 <= max_detour
  if left.project == resumed.project and is_brief { left.project } else { none }
}

pub fn add_up(edit totals: Map<Owner, Int>, entries: [Entry]) {
  // No second is dropped or counted twice, and each goes to its own owner.
  claim totals.values().sum() == (old totals).values().sum() + entries.size
  claim every owner: Owner {
    (totals.get(owner) else 0)
      == ((old totals).get(owner) else 0) + entries.count(entry => entry.owner == owner)
  }

  for entry in entries { totals.get_or_insert(entry.owner, 0) += 1 }
}

// Adds up, for each label, the time that still needs a rule.
pub fn add_up_unsorted(edit times: Map<LabelId, Int>, entries: [Entry]) {
  // Every second that nothing has sorted is counted, under its own label, and no other is.
  claim times.values().sum()
    == (old times).values().sum() + entries.count(entry => entry.basis is :unsorted)
  claim every label: LabelId {
    (times.get(label) else 0)
      == ((old times).get(label) else 0)
        + entries.count(entry => entry.basis is :unsorted and entry.focus.sight()?.label == label)
  }

  for entry in entries {
    if entry.basis is not :unsorted { continue }
    sight = entry.focus.sight() else panic("only a window or a call is unsorted")
    times.get_or_insert(sight.label, 0) += 1
  }
}
