// Picks the label that reminds her what a project's day was spent on.
import ./account { Entry }
import ./labels { LabelId }
import ./projects { ProjectId }

// The entries are one day's.
pub fn pick(entries: [Entry], project: ProjectId) -> LabelId? {
  most_frequent(entries.filter_map(entry => counted_label(entry, project)))
}

// A window that her rules didn't give to the project may have had nothing to do with it.
fn counted_label(entry: Entry, project: ProjectId) -> LabelId? {
  if entry.owner != :project(project) { return none }
  match entry.focus {
    :call(sight) => sight.label
    :window(sight) if entry.basis is :rule => sight.label
    else => none
  }
}

// The one that comes first wins a tie.
fn most_frequent(ids: [LabelId]) -> LabelId? {
  var counts = Map<LabelId, Int>()
  for id in ids { counts.increment(id) }

  counts.keys().max_by(id => counts[id])
}
