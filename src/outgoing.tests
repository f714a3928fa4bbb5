import keys
import ./generated { Repeats }
import ./helper { least_room }
import ./scene

with keys.Keys, keys.KeyChecks = scene.fake_keys()

// Fits a report just as it is, with no tidying.
pub fn shortened(report: Report, room: Int) -> Report {
  fitted(
    Draft { at: report.at, window: report.window, call: report.call, pulse: report.pulse },
    room,
  )
}

test "a line is a report only if it has a time and no stray field" {
  report = parse(`{"at":"2027-02-28T10:00:00.250+01:00","window":"a\tb","pulse":true}`)
  expect report?.window == "a b" and report?.at.ms() == 1_803_805_200_250
  expect parse(each(`{"window":"a"}`, `{"at":"2027-02-28T09:00:00Z","title":"a"}`, "a")) is none
}

test "a line's draft says just what the line did" (written: Draft) {
  expect parse(json.encode(written)) == Draft {
    ..written,
    window: written.window.map(label => texts.tidy(label)),
    call: if written.call is some(label) and not texts.is_blank(label) {
      texts.tidy(label)
    } else {
      none
    },
  }
}

test "a draft takes the same room as its report" (report: Report) {
  draft = json.decode_strict<Draft>(json.encode(report))
  expect json.encode(draft) == json.encode(report)
}

type Piece = byte(u8) | text(Text)

// Returns a label that isn't blank, and needs no escapes in JSON.
fn label_of(pieces: [Piece]) -> List<u8> {
  all = pieces.flat_map(piece => match piece {
    :byte(byte) => List.filled(1, byte)
    :text(text) => copy text.bytes
  })

  concat(["x", all.filter(byte => byte >= ' ' and byte is not '"' | '\\')])
}

// A mark can only be found in a label that's as she saw it.
test "whatever bytes a label has, it's sent as it was written or not at all" (pieces: List<Piece>) {
  written = label_of(pieces)
  expected = written.utf8().map(text => texts.tidy(text)) else "(not UTF-8)"
  start = `{"at":"1970-01-01T00:00:00Z","pulse":true,`
  plain = Draft { at: Moment.from_ms(0), window: "Zoë", call: "Zoë", pulse: true }
  expect parse(concat([start, `"call":"Zoë","window":"`, written, `"}`]))
    == Draft { ..plain, window: expected }
  expect parse(concat([start, `"window":"Zoë","call":"`, written, `"}`]))
    == Draft { ..plain, call: expected }
}

test "she's in a call just if the line says so, however long its label" (
  text: Text,
  repeats: Repeats,
) {
  call = each("", " ", "\u{200B}", "\u{FE0F} ", "\u{E0020}").repeat(repeats) + text
  report = report_from(json.encode(Draft { at: Moment.from_ms(0), call }), least_room())
    else panic("it's valid")
  expect (report.call is some(sent) and not texts.is_blank(sent)) == not texts.is_blank(call)
}

test "a label that's too long is withheld whole, even one that no Report could hold" {
  long = "a".repeat(each(800, 1_000, 1_001, 100_000))
  for (window, call, sent) in [
    (long, "Sam", report_of("(too long)", "Sam")),
    ("notes", long, report_of("notes", "(too long)")),
    (long, `\`.repeat(600), report_of("(too long)", "(too long)")),
  ] {
    expect report_from(json.encode(Draft { at: sent.at, window, call }), least_room()) == sent
  }
}

// No other time or pulse takes more room.
fn report_of(window: Str?, call: Str?) -> Report {
  Report {
    at: Moment.from_ms(0) + 1us,
    window: window.map(text => Label(text)),
    call: call.map(text => Label(text)),
  }
}

test "a report that wouldn't fit loses its longer label, and then the other if need be" {
  (x, y, slashes) = ("x".repeat(400), "y".repeat(400), `\`.repeat(300))
  for (written, sent) in [
    (report_of(x + "x", y), report_of("(too long)", y)),
    (report_of(x, y + "y"), report_of(x, "(too long)")),
    (report_of(x, y), report_of("(too long)", y)),
    (report_of(x, slashes), report_of(x, "(too long)")),
    (report_of(x + x, y + y), report_of("(too long)", "(too long)")),
    (report_of(x + x, none), report_of("(too long)", none)),
    (report_of(none, y + y), report_of(none, "(too long)")),
    (report_of("", y + y), report_of("", "(too long)")),
  ] {
    expect shortened(written, least_room()) == sent
  }
}

test "labels that together take 700 bytes of JSON are sent whole" {
  size = each(0, 1, 350, 700)
  (window, call) = each(("x", "y"), (`"`, "y"), ("é", "/"))
  count = size / (json.encode(window).size - 2)
  report = report_of(window.repeat(count), call.repeat(700 - size))
  expect shortened(report, least_room()) == report
}

test "JSON takes two bytes for a quote or a backslash, and no more than UTF-8 for the rest" (
  text: Text,
) {
  label = texts.tidy(text + "<>&'/é\u{2028}\u{7F}\u{85}😀")
  expect json_size(label) == label.size + label.count(`"`) + label.count(`\`) + `""`.size
}
