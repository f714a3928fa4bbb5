import unicode
import ./old_data
import ./texts

test "a label is stored once" {
  var labels = Labels()
  first = labels.admit("plan.md - Editor")
  expect labels.admit("Inbox") != first
  expect labels.admit(" plan.md  - Editor") == first
  expect labels.text(first) == "plan.md - Editor"
}

test "no invisible character gets a label past its mark" {
  var labels = Labels()
  labels.add_mark(1, Fingerprint("clinic", fingerprints.Salt { bytes: [0; 16] }), ProjectId(1))
  for c in "\u{AD}\u{61C}\u{200B}\u{200D}\u{200F}\u{202A}\u{202E}\u{2060}\u{2069}\u{FEFF}".chars {
    id = labels.admit("The Cli{c}nic")
    expect labels.row(id) == :hidden(ProjectId(1))
  }
}

test "a mark waits to be erased until that's declared done" {
  var labels = Labels()
  for id in 1..=2 {
    labels.add_mark(id, Fingerprint("clinic", fingerprints.Salt { bytes: [0; 16] }), ProjectId(1))
  }

  labels.declare_erased(1)
  expect labels.marks_to_erase() == [2]
}

test "the store's rule refuses a private label that gets past `admit`" {
  var before = Labels()
  before.add_mark(1, Fingerprint("clinic", fingerprints.Salt { bytes: [0; 16] }), ProjectId(1))
  var after = copy before
  _ = after.add_row(:shown("Inbox"))
  expect after.gained_nothing_private(before)
  _ = after.add_row(:shown("The Clinic"))
  expect not after.gained_nothing_private(before)
}

test "a mark hides the earlier labels that it covers, and no others" {
  var labels = Labels()
  ids = ["Clinic", "Inbox", "The clinic's bill"].map(label => labels.admit(label))
  labels.add_mark(1, Fingerprint("clinic", fingerprints.Salt { bytes: [0; 16] }), ProjectId(4))
  labels.hide(1, 1, labels.count())
  expect ids.map(id => labels.row(id))
    == [:hidden(ProjectId(4)), :shown("Inbox"), :hidden(ProjectId(4))]
}

test "a label that two marks cover goes to the older, whichever is erased first" {
  var labels = Labels()
  id = labels.admit("The clinic's bill")
  salt = fingerprints.Salt { bytes: [0; 16] }
  labels.add_mark(1, Fingerprint("clinic", salt), ProjectId(4))
  labels.add_mark(2, Fingerprint("bill", salt), ProjectId(5))
  labels.hide(each(1, 2), 1, labels.count())
  expect labels.row(id) == :hidden(ProjectId(4))
  expect labels.erased_count(1) == 1 and labels.erased_count(2) == 0
}

test "a label is counted once, however often it's gone through, and though its mark is undone" {
  var labels = Labels()
  for label in ["Clinic", "Inbox", "The clinic's bill", "Clinic"] { _ = labels.admit(label) }
  labels.add_mark(1, Fingerprint("clinic", fingerprints.Salt { bytes: [0; 16] }), ProjectId(4))
  labels.hide(1, 1, 1)
  labels.hide(1, 1, labels.count())
  labels.remove_mark(1)
  expect labels.erased_count(1) == 2
}

// Adds a mark as an earlier version saved it, once it had done its erasing.
pub fn add_mark_as_before(
  edit labels: Labels,
  id: Int,
  text: Str,
  project: ProjectId,
  version: Int = 1,
) {
  kept = if version == 1 { unicode.name_key(text) } else { texts.canonical(text) }
  fingerprint = Fingerprint(kept, fingerprints.Salt { bytes: [0; 16] })
  stand_in = labels.add_row(:hidden(project))
  saved = if version == 1 {
    old_data.MarkV2.upgrade(old_data.MarkV1 { fingerprint, project, stand_in, is_erased: true })
  } else {
    old_data.MarkV2 { fingerprint, project, stand_in }
  }

  labels.marks.insert(id, Mark.upgrade(old_data.MarkV2 { ..saved, is_erased: true }))
}

test "a mark from an earlier version goes on covering its text, and not every label" {
  text = each("Dr Işık", "\u{2764}\u{FE0F} Kim", "\u{FE0F}")
  var labels = Labels()
  add_mark_as_before(edit labels, 1, text, ProjectId(4))
  expect labels.mark_on("To {text}") is not none and labels.mark_on("Inbox") is none
}

test "a mark from an earlier version is erased again, for the spellings that it let through" {
  var labels = Labels()
  id = labels.admit("The Cli\u{34F}nic")
  add_mark_as_before(edit labels, 1, "clinic", ProjectId(4))
  expect labels.marks_to_erase() == [1]
  labels.hide(1, 1, labels.count())
  expect labels.row(id) == :hidden(ProjectId(4))
}

test "a mark from an earlier version covers every form of the punctuation that it has plain" {
  (text, label) = each(
    ("O'Brien", "Dr O’Brien – Mail"),
    ("Ann’s", "Ann’s – Mail"),
    ("Ann’s - Docs", "Ann’s — Docs"),
    ("\"Dr Işık\"", "Call „Dr Işık“"),
    ("\u{2764}\u{FE0F} Kim's", "\u{2764}\u{FE0F} Kim’s"),
  )

  var labels = Labels()
  id = labels.admit(label)
  add_mark_as_before(edit labels, 1, text, ProjectId(4), version: each(1, 2))
  expect labels.mark_on(text) is not none and labels.mark_on("Ann — “Inbox”") is none
  expect labels.marks_to_erase() == [1]
  labels.hide(1, 1, labels.count())
  expect labels.row(id) == :hidden(ProjectId(4))
}
