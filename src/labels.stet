// The labels of windows and calls. Each is stored once, and samples refer to it by its id. Only
// this module can store one, and it stores none that she has marked private.
import server/store
import ./fingerprints { Fingerprint }
import ./marks { Mark }
import ./projects { ProjectId }
import ./texts { Searchable, tidy }

pub const max_marks = 1_000

// Ids count from 1, and no row is ever removed.
pub type LabelId = distinct Int

// Of a private label, only its project is kept.
pub type StoredLabel = shown(Text) | hidden(ProjectId)

data LabelIndexes { text: store.Index<Text> }

LabelIndexes is store.Indexes<LabelId, StoredLabel> {
  fn add_keys(edit self, _id: LabelId, row: StoredLabel) {
    if row is :shown(text) { @text.add_unique(text) }
  }
}

pub type Labels {
  rows: store.Table<LabelId, StoredLabel, store.InMemory, LabelIndexes> = store.Table(),
  pub readonly marks: store.Table<Int, Mark> = store.Table(max_rows: max_marks),

  // How many stored labels went to each mark. That's kept here because any task may do a mark's
  // erasing, and she may undo the mark before it's confirmed.
  erased_counts: store.Table<Int, Size> = store.Table(),
}

pub Labels is store.Tables

pub fn Labels.new() -> Labels { Labels {} }

// Returns the label's id, and stores it if it's new and isn't private.
pub fn Labels.admit(edit self, label: Str) -> LabelId {
  claim identical(@marks, old @marks)
  claim if (old self).mark_on(tidy(label)) is some(mark) {
    identical(@rows, old @rows) and result == mark.stand_in
  } else {
    @rows.row(result) is some(:shown(text)) and text == tidy(label)
  }

  text = tidy(label)
  if @mark_on(text) is some(mark) { return mark.stand_in }
  if @rows.find(it => it.text, text) is some((id, _)) { return id }
  @add_row(:shown(text))
}

fn Labels.add_row(edit self, take row: StoredLabel) -> LabelId {
  id = LabelId(@rows.size() + 1)
  @rows.insert(id, row)
  id
}

pub fn Labels.row(self, id: LabelId) -> StoredLabel {
  @rows.get(id) else panic("a label's row is never removed")
}

pub fn Labels.text(self, id: LabelId) -> Text {
  if @row(id) is :shown(text) { text } else { "(private)" }
}

// Returns the oldest mark that makes this label private.
pub fn Labels.mark_on(self, label: Str) -> Mark? {
  claim (result is none) == every id: Int {
    if @marks.row(id) is some(mark) { not mark.covers(label) }
  }

  (_, mark) = try @numbered_mark_on(label)
  mark
}

fn Labels.numbered_mark_on(self, label: Str) -> (Int, Mark)? {
  claim if result is some((id, mark)) {
    @marks.row(id) == mark and mark.covers(label)
  } else {
    every id: Int {
      if @marks.row(id) is some(mark) { not mark.covers(label) }
    }
  }

  searchable = Searchable(label)
  for row in @marks.all() {
    if row.value().is_in(searchable) { return (row.key(), row.value()) }
  }

  none
}

pub fn Labels.add_mark(edit self, id: Int, fingerprint: Fingerprint, project: ProjectId) {
  stand_in = @add_row(:hidden(project))
  @marks.insert(id, Mark { fingerprint, project, stand_in })
}

pub fn Labels.count(self) -> Size { @rows.size() }

pub fn Labels.marks_to_erase(self) -> List<Int> {
  claim every id: Int {
    if @marks.row(id) is some(mark) and not mark.is_erased { result.has(id) }
  }

  @marks.all().to_list().filter(((_, mark)) => not mark.is_erased).map(((id, _)) => id)
}

// Hides the labels with ids in first..=last that a mark covers, unless she has just undone it.
pub fn Labels.hide(edit self, mark_id: Int, first: Int, last: Int) {
  // None of them is left, and no other label is lost.
  claim identical(@marks, old @marks)
  claim every id: Int {
    if (old @rows).row(LabelId(id)) is some(:shown(text))
        and first <= id <= last
        and @marks.row(mark_id) is some(mark)
        and mark.covers(text) {
      @rows.row(LabelId(id)) is some(:hidden(_))
    } else {
      @rows.row(LabelId(id)) == (old @rows).row(LabelId(id))
    }
  }

  mark = @marks.get(mark_id) else return
  for id in first..=last {
    :shown(text) = @row(LabelId(id)) else continue
    if not mark.is_in(Searchable(text)) { continue }
    (oldest_id, oldest) = @numbered_mark_on(text) else panic("this mark covers it")
    @rows.put(LabelId(id), :hidden(oldest.project))
    @erased_counts.put(oldest_id, @erased_count(oldest_id) + 1)
  }
}

pub fn Labels.erased_count(self, mark_id: Int) -> Size { @erased_counts.get(mark_id) else 0 }

pub fn Labels.erased_total(self) -> Int { @erased_counts.all().values().sum() }

pub fn Labels.declare_erased(edit self, mark_id: Int) {
  _ = @marks.update(mark_id, mark => { mark.is_erased = true })
}

// What the mark has hidden stays hidden, since it's gone.
pub fn Labels.remove_mark(edit self, id: Int) { @marks.remove(id) }

// This is checked after every change.
pub fn Labels.gained_nothing_private(self, before: Labels) -> Bool {
  @rows.all_changes(before.rows, (_, _, row) => match row {
    some(:shown(text)) => @mark_on(text) is none
    some(:hidden(_)) | none => true
  })
}
