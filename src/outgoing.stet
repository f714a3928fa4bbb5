// Turns a line from her script into the report that `send` puts in a datagram. This is all that
// happens to a label on the way, in order:
//
//   1. A call with nothing to see is dropped, however long it is, since it's no call.
//   2. A label that isn't UTF-8 is withheld, and any other is tidied.
//   3. If the report wouldn't fit in a datagram, its longer label is withheld, and then the other.
//
// A label is withheld whole, since cutting or mending one could take out just the words that make
// it private.
import json { Json }
import ./reports { Label, Report }
import ./texts

const not_utf8 = "(not UTF-8)"
const too_long = "(too long)"

// A report whose labels may have any length. Its JSON is the same as a Report's.
data Draft is Json { at: Moment, window: Text? = none, call: Text? = none, pulse: Bool = false }

// Returns none if the line isn't a report. The result has at most `room` bytes of JSON.
pub fn report_from(line: [u8], room: Int) -> Report? { fitted(try parse(line), room) }

fn parse(line: [u8]) -> Draft? {
  text = line.utf8()
  is_utf8 = text is not none
  written = json.decode_strict<Draft>(text else line.utf8_lossy()) catch _ { return none }
  call = if written.call is some(label) and texts.is_blank(label) { none } else { written.call }
  Draft {
    at: written.at,
    window: written.window.map(label => cleaned(label, is_utf8)),
    call: call.map(label => cleaned(label, is_utf8)),
    pulse: written.pulse,
  }
}

// Decoding puts U+FFFD for what isn't UTF-8, which could be a letter of a private text.
fn cleaned(label: Str, is_line_utf8: Bool) -> Text {
  if is_line_utf8 or not label.contains("\u{FFFD}") { texts.tidy(label) } else { not_utf8 }
}

fn fitted(take draft: Draft, room: Int) -> Report {
  require room <= reports.max_label_size  // So whatever fits is a Label.
  claim result.at == (old draft).at and result.pulse == (old draft).pulse
  claim result.window == (old draft).window
    or ((old draft).window is not none and result.window == too_long)
  claim result.call == (old draft).call
    or ((old draft).call is not none and result.call == too_long)

  for _ in 0..2 {
    if draft.fits(room) { break }
    edit longer = if json_size(draft.window) >= json_size(draft.call) {
      draft.window
    } else {
      draft.call
    }

    if longer is not none { longer = too_long }
  }

  Draft { at, window, call, pulse } = take draft
  Report { at, window, call, pulse }
}

fn Draft.fits(self, room: Int) -> Bool {
  least_size = (@window?.size else 0) + (@call?.size else 0)  // This saves encoding a huge label.
  least_size <= room and json.encode(self).size <= room
}

fn json_size(label: Text?) -> Int {
  if label is some(text) { json.encode(text).size } else { 0 }
}
