// Proves that what's kept of a report doesn't depend on the words of a private label. Every reply
// is worked out from what's kept, so none can give them away. Nothing calls this code.
import ./labels { Labels }
import ./reports { Label, Report, Sample }
import ./texts

fn are_under_one_mark(known: Labels, first: Label, second: Label) -> Bool {
  known.mark_on(texts.tidy(first)) is some(mark)
    and known.mark_on(texts.tidy(second))?.stand_in == mark.stand_in
}

fn kept_of(take known: Labels, report: Report) -> (Sample, Labels) {
  sample = reports.admit(edit known, report)
  (sample, known)
}

pub fn a_window_leaves_no_trace(
  known: Labels,
  report: Report,
  first: Label,
  second: Label,
) -> ProofOnly<Bool> fails nothing {
  claim result

  if not are_under_one_mark(known, first, second) { return proof_only(true) }
  one = kept_of(copy known, Report { ..report, window: first })
  other = kept_of(copy known, Report { ..report, window: second })
  proof_only(identical(one, other))
}

pub fn a_call_leaves_no_trace(
  known: Labels,
  report: Report,
  first: Label,
  second: Label,
) -> ProofOnly<Bool> fails nothing {
  claim result

  if not are_under_one_mark(known, first, second) { return proof_only(true) }
  if texts.is_blank(first) or texts.is_blank(second) { return proof_only(true) }
  one = kept_of(copy known, Report { ..report, call: first })
  other = kept_of(copy known, Report { ..report, call: second })
  proof_only(identical(one, other))
}
