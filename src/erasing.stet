// Erases the labels that were stored before she marked them private. A mark says on disk whether
// that's finished, so it goes on after a crash.
import error
import tasks
import server/saved_state
import ./labels
import ./memory
import ./state { change_even_if_full, database }
import ./turns

const labels_per_change = 5_000
const min_labels_per_change = 20
const memory_wait = 250ms
const retry_interval = 1m

// Once this returns, no file of the store has a label that an existing mark covers.
pub fn finish() {
  claim if succeeds {
    any pending_marks() returned ids {
      every id in ids { erase(id, _) returned _ }
    }
  }

  pending = pending_marks()
  for done, id in pending {
    invariant every earlier in pending[..done] { erase(earlier, _) returned _ }

    erase_in_what_memory_there_is(id)
  }
}

// The mark is saved by now, so it's too late to refuse it. Other requests soon give their memory
// back, and smaller groups need less.
fn erase_in_what_memory_there_is(mark_id: Int) {
  claim if succeeds { erase(mark_id, _) returned _ }

  var group_size = labels_per_change
  loop {
    return memory.contain(() => erase(mark_id, group_size)) catch memory.Shortage(_) {
      if tasks.sleep(memory_wait) is not :woke { fail error.stopped("the erasing isn't over") }
      group_size = max(group_size / 2, min_labels_per_change)
      continue
    }
  }
}

fn pending_marks() -> List<Int> { database.state().labels.marks_to_erase() }

// Labels that come later are checked against the mark as they come.
fn label_count() -> Size { database.state().labels.count() }

spec fn has_gone_through(mark_id: Int, count: Int) -> Bool {
  every label in 1..=count {
    any hide_group(id, first, last) returned _ { id == mark_id and first <= label <= last }
  }
}

// Goes through the labels in groups, so that reports can be saved in between.
fn erase(mark_id: Int, group_size: Int) {
  // No label is skipped before the files are rewritten.
  claim before saved_state.Database.erase_removed_data(_) {
    any label_count() returned count { has_gone_through(mark_id, count) }
  }

  // A mark is never called done unless the files have been rewritten.
  claim before declare_erased(id) {
    id == mark_id and saved_state.Database.erase_removed_data returned _
  }

  claim if succeeds { declare_erased(mark_id) returned _ }

  count = label_count()
  var done = 0
  while done < count {
    invariant has_gone_through(mark_id, done)

    last = min(done + group_size, count)
    hide_group(mark_id, done + 1, last)
    done = last
  }

  rewrite_files()
  declare_erased(mark_id)
}

pub fn rewrite_files() {
  claim before saved_state.Database.erase_removed_data(_) { turns.wait_to_rewrite returned _ }
  claim if succeeds { saved_state.Database.erase_removed_data returned _ }

  _turn = turns.wait_to_rewrite()
  database.erase_removed_data()
}

fn hide_group(mark_id: Int, first: Int, last: Int) {
  claim if succeeds { labels.Labels.hide(_, mark_id, first, last) returned _ }

  change_even_if_full((state, _) => state.labels.hide(mark_id, first, last))
}

fn declare_erased(id: Int) {
  change_even_if_full((state, _) => state.labels.declare_erased(id))
}

// Picks up what a crash or a bad disk left unfinished. Runs until it's canceled.
pub fn keep_finishing() {
  loop {
    finish() catch e { Log.line("can't erase private labels yet: {e}") }
    if tasks.sleep(retry_interval) is not :woke { return }
  }
}
