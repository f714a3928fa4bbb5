// Her rules, and what they make of a label.
import ./projects { ProjectId }
import ./reports { ScreenName }
import ./texts { Pattern, Searchable }

pub type Effect =
  | project(ProjectId)
  | shared              // She uses this window for any project, as she does a terminal.
  | remote(ScreenName)  // That screen is a remote session, and this window shows it.

// It applies to each label that contains its text, which is as `texts.canonical` gives it.
pub data Rule { effect: Effect, text: Text }

// Her rules in the order that she made them, ready to be compared with many labels.
pub type Rules { ready: List<ReadyRule> }

data ReadyRule { effect: Effect, pattern: Pattern }

pub fn Rules.new(rules: [Rule]) -> Rules {
  Rules { ready: rules.map(rule => ReadyRule { effect: rule.effect, pattern: Pattern(rule.text) }) }
}

pub type Meaning =
  | clear(ProjectId)
  | several(first: ProjectId, others: List<ProjectId>)  // The first is her oldest rule's.
  | shared
  | unlisted

pub fn meaning_of(label: Str, rules: Rules) -> Meaning {
  searchable = Searchable(label)
  var candidates = List<ProjectId>(), is_shared = false
  for rule in rules.ready {
    if not searchable.has(rule.pattern) { continue }
    match rule.effect {
      :project(id) => candidates.push_unique(id)
      :shared => is_shared = true
      :remote(_) => {}
    }
  }

  match candidates[..] {
    [] => if is_shared { :shared } else { :unlisted }
    [only] => :clear(only)
    [first, ..] => :several(first, copy candidates[1..])
  }
}

pub fn Effect.remote_screen(self) -> ScreenName? {
  if self is :remote(screen) { screen } else { none }
}

// Returns the remote session that a window shows. Her oldest rule wins.
pub fn session_shown_by(label: Str, rules: Rules) -> ScreenName? {
  searchable = Searchable(label)
  rule = try rules.ready.first_where(it => it.effect is :remote(_) and searchable.has(it.pattern))
  rule.effect.remote_screen()
}
