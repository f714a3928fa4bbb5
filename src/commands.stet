// The commands that write. Each edits a draft of the State, which is discarded if it's rejected.
import ./corrections { Correction }
import ./fingerprints { Salt }
import ./projects { Owner }
import ./protocol { Command }
import ./sorting { Rule }
import ./state { ItemId, State }
import ./texts { Pattern }

// Returns the number of what it made or undid. `salt` is random, and a private mark uses it.
pub fn run(edit state: State, command: Command, salt: Salt) -> ItemId {
  // Only its own UNDO takes a correction away, and no command touches a report.
  claim every id: Int {
    if (old state).corrections.row(id) is some(correction) and command != :undo(id) {
      state.corrections.row(id) == correction
    }
  }

  // The same goes for a bill, and only if its project has no later one.
  claim every id: Int {
    state.bills.row(id) == (old state).bills.row(id)
      or (command == :undo(id) and state.bills.row(id) is none)
  }

  claim if succeeds
      and command is :undo(id)
      and (old state).bills.row(id) is some(bill)
      and state.bills.row(id) is none {
    every later: Int {
      later <= id or state.bills.row(later)?.project != bill.project
    }
  }

  claim identical(state.samples, (old state).samples)

  // A FIX that's accepted is stored for just the time that she gave.
  claim if succeeds and command is :fix(from, to, _) {
    any id: Int {
      (old state).corrections.row(id) is none
        and state.corrections.row(id) is some(correction)
        and correction.from == from
        and correction.to == to
    }
  }

  match command {
    :rule(name, text) => {
      project = state.projects.id_of(name)
      state.add_rule(Rule { effect: :project(project), text })
    }
    :shared(text) => state.add_rule(Rule { effect: :shared, text })
    :remote(screen, text) => state.add_rule(Rule { effect: :remote(screen), text })
    :private(name, text) => {
      project = state.projects.id_of(name)
      state.add_mark(Pattern(text), salt, project)
    }
    :fix(from, to, named) => {
      owner: Owner = match named {
        :project(name) => :project(state.projects.id_of(name))
        :away => :away
        :unknown => :unknown
      }

      state.add_correction(Correction { from, to, owner })
    }
    :undo(id) => {
      state.undo(id)
      id
    }
  }
}

// `id` is what `run` returned, and a mark's erasing has to be over.
pub fn reply(state: State, command: Command, id: ItemId) -> Text {
  match command {
    :rule(_, _) | :shared(_) | :remote(_, _) | :fix(_, _, _) => "OK #{id}"
    :private(_, _) => "OK #{id} erased {state.labels.erased_count(id)}"
    :undo(_) => "OK"
  }
}
