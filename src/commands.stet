// The commands that write. Each edits a draft of the State, which is discarded if it's rejected.
import ./corrections { Correction }
import ./projects { Owner }
import ./protocol { Command }
import ./sorting { Rule }
import ./state { State }

// Returns the reply.
pub fn run(edit state: State, command: Command) -> Text {
  match command {
    :rule(name, text) => {
      project = state.projects.id_of(name)
      "OK #{state.add_rule(Rule { effect: :project(project), text })}"
    }
    :shared(text) => "OK #{state.add_rule(Rule { effect: :shared, text })}"
    :remote(screen, text) => "OK #{state.add_rule(Rule { effect: :remote(screen), text })}"
    :fix(from, to, named) => {
      owner: Owner = match named {
        :project(name) => :project(state.projects.id_of(name))
        :away => :away
        :unknown => :unknown
      }

      "OK #{state.add_correction(Correction { from, to, owner })}"
    }
    :undo(id) => {
      state.undo(id)
      "OK"
    }
  }
}
