import unicode
import ./old_data { MarkV1, MarkV2 }
import ./texts

// Adds a mark as an earlier version saved it, once it had done its erasing.
pub fn add_mark_as_before(
  edit labels: Labels,
  id: Int,
  text: Str,
  project: ProjectId,
  version: Int = 1,
) {
  kept = if version == 1 { unicode.name_key(text) } else { texts.canonical(text) }
  fingerprint = Fingerprint(kept, fingerprints.Salt { bytes: [0; 16] })
  stand_in = labels.add_row(:hidden(project))
  saved = if version == 1 {
    MarkV2.upgrade(MarkV1 { fingerprint, project, stand_in, is_erased: true })
  } else {
    MarkV2 { fingerprint, project, stand_in }
  }

  labels.marks.insert(id, Mark.upgrade(MarkV2 { ..saved, is_erased: true }))
}

test "a label is stored once" {
  var labels = Labels()
  first = labels.admit("plan.md - Editor")
  expect labels.admit("Inbox") != first
  expect labels.admit(" plan.md  - Editor") == first
  expect labels.text(first) == "plan.md - Editor"
}

test "a mark waits to be erased until that's declared done" {
  var labels = Labels()
  for id in 1..=2 {
    labels.add_mark(id, Fingerprint("clinic", fingerprints.Salt { bytes: [0; 16] }), ProjectId(1))
  }

  labels.declare_erased(1)
  expect labels.marks_to_erase() == [2]
}

test "the store's rule refuses a private label that gets past `admit`" {
  var before = Labels()
  before.add_mark(1, Fingerprint("clinic", fingerprints.Salt { bytes: [0; 16] }), ProjectId(1))
  var after = copy before
  _ = after.add_row(:shown("Inbox"))
  expect after.gained_nothing_private(before)
  _ = after.add_row(:shown("The Clinic"))
  expect not after.gained_nothing_private(before)
}

test "a mark hides the earlier labels that it covers, and no others" {
  var labels = Labels()
  ids = ["Clinic", "Inbox", "The clinic's bill"].map(label => labels.admit(label))
  labels.add_mark(1, Fingerprint("clinic", fingerprints.Salt { bytes: [0; 16] }), ProjectId(4))
  labels.hide(1, 1, labels.count())
  expect ids.map(id => labels.row(id))
    == [:hidden(ProjectId(4)), :shown("Inbox"), :hidden(ProjectId(4))]
}

test "a label that two marks cover goes to the older, whichever is erased first" {
  var labels = Labels()
  id = labels.admit("The clinic's bill")
  salt = fingerprints.Salt { bytes: [0; 16] }
  labels.add_mark(1, Fingerprint("clinic", salt), ProjectId(4))
  labels.add_mark(2, Fingerprint("bill", salt), ProjectId(5))
  labels.hide(each(1, 2), 1, labels.count())
  expect labels.row(id) == :hidden(ProjectId(4))
  expect labels.erased_count(1) == 1 and labels.erased_count(2) == 0
}

test "a label is counted once, however often it's gone through, and though its mark is undone" {
  var labels = Labels()
  for label in ["Clinic", "Inbox", "The clinic's bill", "Clinic"] { _ = labels.admit(label) }
  labels.add_mark(1, Fingerprint("clinic", fingerprints.Salt { bytes: [0; 16] }), ProjectId(4))
  labels.hide(1, 1, 1)
  labels.hide(1, 1, labels.count())
  labels.remove_mark(1)
  expect labels.erased_count(1) == 2
}
