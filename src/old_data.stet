// Reads and matches what earlier versions saved. Nothing here matters to data that's saved today.
import server/store
import ./fingerprints { Fingerprint }
import ./labels { LabelId, Labels }
import ./projects { ProjectId }
import ./reports { Sample }
import ./state { SampleKey }
import ./texts { Pattern }

pub data MarkV2 {
  fingerprint: Fingerprint,
  project: ProjectId,
  stand_in: LabelId,
  is_erased: Bool = false,
  is_from_v1: Bool = false,
}

pub MarkV2 is store.Row {
  version = 2

  fn upgrade(take old: MarkV1) -> MarkV2 {
    _ = old.is_erased  // It covers more spellings than it was erased for.
    MarkV2 {
      fingerprint: old.fingerprint,
      project: old.project,
      stand_in: old.stand_in,
      is_erased: false,
      is_from_v1: true,
    }
  }
}

pub data MarkV1 {
  fingerprint: Fingerprint,
  project: ProjectId,
  stand_in: LabelId,
  is_erased: Bool = false,
}

pub MarkV1 is store.Row

// A label, in the forms that earlier versions kept their rules and marks in.
pub type OldForms {
  caseless: Text,
  canonical: Text,
  plain_caseless: Text?,  // None if the two above are the same.
}

pub fn OldForms.new(take caseless: Text, take canonical: Text) -> OldForms {
  plain_caseless = if caseless != canonical {
    some(texts.with_plain_punctuation(caseless))
  } else {
    none
  }

  OldForms { caseless, canonical, plain_caseless }
}

// A rule whose text isn't canonical was kept only caseless.
pub fn OldForms.has_rule(self, rule: Pattern) -> Bool {
  @plain_caseless is some(label)
    and label.contains(rule.plain)
    and texts.canonical(rule.plain) != rule.plain
}

pub fn OldForms.has_v2_mark(self, mark: Fingerprint) -> Bool {
  is_in_a_spelling_of(mark, @canonical)
}

pub fn OldForms.has_v1_mark(self, mark: Fingerprint) -> Bool {
  @has_v2_mark(mark) or (@caseless != @canonical and is_in_a_spelling_of(mark, @caseless))
}

// An earlier mark has its punctuation as she gave it, so each kind may or may not be plain.
pub fn is_in_a_spelling_of(mark: Fingerprint, text: Str) -> Bool {
  if text.is_ascii() { return mark.is_in(text) }
  var spellings: List<Text> = [text]
  for kind in texts.plain_punctuation.chars {
    for spelling in copy spellings { spellings.push_unique(texts.with_plain("{kind}", spelling)) }
  }

  spellings.any(spelling => mark.is_in(spelling))
}

// Earlier versions stored a blank call like any other, so those are dropped as they're read.
pub fn drop_blank_calls(edit rows: List<(SampleKey, Sample)>, known: Labels) {
  var calls = Set.of(rows.filter_map(((_, sample)) => sample.call))
  calls.retain(id => not texts.is_blank(known.text(id)))
  for edit row in rows {
    if row.1.call is some(id) and not calls.has(id) { row.1.call = none }
  }
}
