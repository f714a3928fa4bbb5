// A mark makes private every label that contains its text, which is kept only as a fingerprint.
import server/store
import ./fingerprints { Fingerprint }
import ./labels { LabelId }
import ./old_data { MarkV2, is_in_a_spelling_of }
import ./projects { ProjectId }
import ./texts { Searchable, canonical, caseless, with_plain_punctuation }

pub data Mark {
  fingerprint: Fingerprint,
  project: ProjectId,
  stand_in: LabelId,        // The hidden row that samples refer to in place of such a label.
  is_erased: Bool = false,  // Whether the labels that were stored before it are gone from the disk.
  form: TextForm = :plain,
}

// The form that a mark's text was hashed in. It can't be made again without its text, so a mark
// from an earlier version keeps that version's. These names are on disk.
pub type TextForm =
  | folded  // Only in old data: the caseless form, of version 1.
  | key     // Only in old data: the canonical form, of version 2.
  | plain   // That of a Pattern.

pub Mark is store.Row {
  version = 3

  fn upgrade(take old: MarkV2) -> Mark {
    _ = old.is_erased  // It covers more punctuation than it was erased for.
    Mark {
      fingerprint: old.fingerprint,
      project: old.project,
      stand_in: old.stand_in,
      is_erased: false,
      form: if old.is_from_v1 { :folded } else { :key },
    }
  }
}

pub spec fn Mark.covers(self, label: Str) -> Bool {
  match @form {
    :plain => @fingerprint.is_in(with_plain_punctuation(canonical(label)))
    :key => is_in_a_spelling_of(@fingerprint, canonical(label))
    :folded => is_in_a_spelling_of(@fingerprint, canonical(label))
      or is_in_a_spelling_of(@fingerprint, caseless(label))
  }
}

pub fn Mark.is_in(self, label: Searchable) -> Bool {
  match @form {
    :plain => @fingerprint.is_in(label.plain)
    :key => label.old_forms.has_v2_mark(@fingerprint)
    :folded => label.old_forms.has_v1_mark(@fingerprint)
  }
}
