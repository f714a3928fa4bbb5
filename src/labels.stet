// The labels of windows. Each is stored once, and samples refer to it by its id.
import unicode
import server/store

pub type LabelId = distinct Int

data Row { text: Text }
data RowIndexes { text: store.Index<Text> }

RowIndexes is store.Indexes<LabelId, Row> {
  fn add_keys(edit self, _id: LabelId, row: Row) { @text.add_unique(row.text) }
}

pub type Labels { rows: store.Table<LabelId, Row, store.InMemory, RowIndexes> = store.Table() }

pub Labels is store.Tables

pub fn Labels.new() -> Labels { Labels {} }

// Returns the label's id, and stores it if it's new.
pub fn Labels.admit(edit self, label: Str) -> LabelId {
  text = tidy(label)
  if @rows.find(it => it.text, text) is some((id, _)) { return id }
  new_id = LabelId(@rows.size() + 1)
  @rows.insert(new_id, Row { text })
  new_id
}

pub fn Labels.text(self, id: LabelId) -> Text {
  row = @rows.get(id) else panic("a label's row is never removed")
  row.text
}

// Titles often have characters that she can't see, and so wouldn't type in a rule. This drops the
// invisible ones, and turns each run of blanks and controls into one space.
pub fn tidy(label: Str) -> Text {
  var text = "", needs_space = false
  for c in label.chars {
    if is_invisible(c) { continue }
    if c.is_space() or c.is_unsafe_to_print() {
      needs_space = not text.is_empty()
      continue
    }

    if needs_space { text.push(' ') }
    needs_space = false
    text.push_char(c)
  }

  text
}

// These are the soft hyphen, zero-width characters, and marks of direction.
fn is_invisible(c: Char) -> Bool {
  Int(c) is 0xAD | 0x61C | 0x200B..=0x200F | 0x202A..=0x202E | 0x2060..=0x2069 | 0xFEFF
}

// The form in which a label is compared with her rules.
pub fn key_of(label: Str) -> Text { unicode.name_key(tidy(label)) }
