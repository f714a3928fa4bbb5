// Picks the label that reminds her what a project's day was spent on.
import ./account { Entry }
import ./labels { LabelId, Labels }
import ./projects { ProjectId }

// The entries are one day's.
pub fn pick(entries: [Entry], project: ProjectId, known: Labels) -> LabelId? {
  var times = Map<LabelId, Int>()
  for entry in entries {
    if counted_label(entry, project) is some(label) { times.increment(label) }
  }

  // Each erased label keeps its own id, but which of them she was in mustn't show.
  private = times.filter((label, _) => known.row(label) is :hidden(_))
  private_time = private.values().sum()

  // The keys are in the order of their first seconds, and the first wins a tie.
  times.keys().max_by(label => if private.has(label) { private_time } else { times[label] })
}

// A window that her rules didn't give to the project may have had nothing to do with it.
fn counted_label(entry: Entry, project: ProjectId) -> LabelId? {
  if entry.owner != :project(project) { return none }
  match entry.focus {
    :call(sight) => sight.label
    :window(sight) if entry.basis is :rule => sight.label
    else => none
  }
}
