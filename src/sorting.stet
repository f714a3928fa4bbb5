// Her rules, and what they make of a label.
import ./labels
import ./projects { ProjectId }

pub type Effect = project(ProjectId)

// It applies to each label that contains its text, which is in the form that `labels.key_of` gives.
pub data Rule { effect: Effect, text: Text }

pub type Meaning =
  | clear(ProjectId)
  | several(first: ProjectId, others: List<ProjectId>)  // The first is her oldest rule's.
  | unlisted

// The rules are in the order that she made them.
pub fn meaning_of(label: Str, rules: [Rule]) -> Meaning {
  key = labels.key_of(label)
  var candidates = List<ProjectId>()
  for rule in rules {
    if not key.contains(rule.text) { continue }
    match rule.effect {
      :project(id) => candidates.push_unique(id)
    }
  }

  match candidates[..] {
    [] => :unlisted
    [only] => :clear(only)
    [first, ..] => :several(first, copy candidates[1..])
  }
}
