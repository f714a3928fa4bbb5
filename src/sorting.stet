// Her rules, and what they make of a label.
import ./labels
import ./projects { ProjectId }
import ./reports { ScreenName }

pub type Effect =
  | project(ProjectId)
  | shared              // She uses this window for any project, as she does a terminal.
  | remote(ScreenName)  // That screen is a remote session, and this window shows it.

// It applies to each label that contains its text, which is in the form that `labels.key_of` gives.
pub data Rule { effect: Effect, text: Text }

// Her rules in the order that she made them, ready to be compared with many labels.
pub type Rules { plain: List<Rule> }

pub fn Rules.new(rules: [Rule]) -> Rules {
  Rules {
    plain: rules.map(rule => Rule { ..rule, text: labels.with_plain_punctuation(rule.text) }),
  }
}

pub type Meaning =
  | clear(ProjectId)
  | several(first: ProjectId, others: List<ProjectId>)  // The first is her oldest rule's.
  | shared
  | unlisted

pub fn meaning_of(label: Str, rules: Rules) -> Meaning {
  forms = labels.Forms(label)
  var candidates = List<ProjectId>(), is_shared = false
  for rule in rules.plain {
    if not forms.has(rule.text) { continue }
    match rule.effect {
      :project(id) => candidates.push_unique(id)
      :shared => is_shared = true
      :remote(_) => {}
    }
  }

  match candidates[..] {
    [] => if is_shared { :shared } else { :unlisted }
    [only] => :clear(only)
    [first, ..] => :several(first, copy candidates[1..])
  }
}

pub fn Rule.remote_screen(self) -> ScreenName? {
  if @effect is :remote(screen) { screen } else { none }
}

// Returns the remote session that a window shows. Her oldest rule wins.
pub fn session_shown_by(label: Str, rules: Rules) -> ScreenName? {
  forms = labels.Forms(label)
  rule = try rules.plain.first_where(it => it.effect is :remote(_) and forms.has(it.text))
  rule.remote_screen()
}
