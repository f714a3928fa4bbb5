// Picks the label that reminds her what a project's day was spent on.
import ./account { Entry }
import ./labels { LabelId, Labels }
import ./projects { ProjectId }

// Whether a second is the project's, and has this label in a call or in a window of a rule's.
spec fn counts_for(entry: Entry, project: ProjectId, label: LabelId) -> Bool {
  entry.owner == :project(project) and match entry.focus {
    :call(sight) => sight.label == label
    :window(sight) => sight.label == label and entry.basis is :rule
    :away | :unknown => false
  }
}

spec fn time_of(entries: [Entry], project: ProjectId, label: LabelId) -> Int {
  entries.count(entry => counts_for(entry, project, label))
}

// The entries are one day's.
pub fn pick(entries: [Entry], project: ProjectId, known: Labels) -> LabelId? {
  // It comes from the project's own time, and there's one if any second counts.
  claim if result is some(label) {
    any entry in entries { counts_for(entry, project, label) }
  } else {
    every label: LabelId { time_of(entries, project, label) == 0 }
  }

  // Unless it's private, no label has more time.
  claim if result is some(label) and known.row(label) is :shown(_) {
    every other: LabelId {
      time_of(entries, project, other) <= time_of(entries, project, label)
    }
  }

  longest(times_by_label(entries, project), known)
}

// The labels are in the order of their first seconds.
fn times_by_label(entries: [Entry], project: ProjectId) -> Map<LabelId, Size> {
  claim every label: LabelId {
    (result.get(label) else 0) == time_of(entries, project, label)
  }

  claim every _, seconds in result { seconds > 0 }

  var times = Map<LabelId, Size>()
  for entry in entries {
    if counted_label(entry, project) is some(label) { times.get_or_insert(label, 0) += 1 }
  }

  times
}

// A window that her rules didn't give to the project may have had nothing to do with it.
fn counted_label(entry: Entry, project: ProjectId) -> LabelId? {
  if entry.owner != :project(project) { return none }
  match entry.focus {
    :call(sight) => sight.label
    :window(sight) if entry.basis is :rule => sight.label
    else => none
  }
}

// The first wins a tie.
fn longest(times: Map<LabelId, Size>, known: Labels) -> LabelId? {
  claim if result is some(label) { times.has(label) } else { times.size == 0 }
  claim if result is some(label) and known.row(label) is :shown(_) {
    every _, seconds in times { seconds <= times[label] }
  }

  // Each erased label keeps its own id, but which of them she was in mustn't show.
  private = times.filter((label, _) => known.row(label) is :hidden(_))
  private_time: Int = private.values().sum()
  times.keys().max_by(label => if private.has(label) { private_time } else { times[label] })
}
