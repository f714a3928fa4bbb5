// Erases the labels that were stored before she marked them private. A mark says on disk whether
// that's finished, so it goes on after a crash.
import tasks
import server/rules
import server/saved_state
import ./state { database }

const labels_per_change = 5_000
const retry_interval = 1m

// Once this returns, no file of the store has a label that an existing mark covers.
pub fn finish() {
  // A mark is never called done unless the files have been rewritten.
  claim before declare_erased(_) { saved_state.Database.erase_removed_data returned _ }

  for id in database.state().labels.marks_to_erase() {
    // Later labels were checked against the mark as they came.
    count = database.state().labels.count()
    for first in 1..=count by labels_per_change {
      database.change(rules.no_caller(), (state, tx) => {
        tx.allow_when_full()
        state.labels.hide(id, first, min(first + labels_per_change - 1, count))
      })
    }

    database.erase_removed_data()
    declare_erased(id)
  }
}

fn declare_erased(id: Int) {
  database.change(rules.no_caller(), (state, tx) => {
    tx.allow_when_full()
    state.labels.declare_erased(id)
  })
}

// Picks up what a crash or a bad disk left unfinished. Runs until it's canceled.
pub fn keep_finishing() {
  loop {
    finish() catch e { Log.line("can't erase private labels yet: {e}") }
    if tasks.sleep(retry_interval) is not :woke { return }
  }
}
