// Picks the label that reminds her what a project's day was spent on.
import ./account { Entry }
import ./labels { LabelId, Labels }
import ./projects { ProjectId }

// The entries are one day's.
pub fn pick(entries: [Entry], project: ProjectId, known: Labels) -> LabelId? {
  counted = entries.filter(entry => counts_for(project, entry))
  alike = account.with_private_labels_alike(known, counted)
  most_frequent(alike.filter_map(entry => entry.focus.sight()?.label))
}

// A window that her rules didn't give to the project may have had nothing to do with it.
fn counts_for(project: ProjectId, entry: Entry) -> Bool {
  entry.owner == :project(project) and (entry.focus is :call(_) or entry.basis is :rule)
}

// The one that comes first wins a tie.
fn most_frequent(ids: [LabelId]) -> LabelId? {
  var counts = Map<LabelId, Int>()
  for id in ids { counts.increment(id) }

  counts.keys().max_by(id => counts[id])
}
