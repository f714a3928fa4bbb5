test "a line is a report only if it has a time and no stray field" {
  report = parse_report(`{"at":"2027-02-28T10:00:00.250+01:00","window":"a\tb","pulse":true}`)
  expect report?.window == "a b" and report?.at.ms() == 1_803_805_200_250
  expect parse_report(each(`{"window":"a"}`, `{"at":"2027-02-28T09:00:00Z","title":"a"}`, "a"))
    is none
}

test "a line's report says just what the line did" (report: Report) {
  expect parse_report(json.encode(report)) == Report {
    ..report,
    window: report.window.map(label => Label(labels.tidy(label))),
    call: if report.call is some(label) and not labels.is_blank(label) {
      Label(labels.tidy(label))
    } else {
      none
    },
  }
}

type Piece = byte(u8) | text(Text)

// Returns a label that isn't blank, and needs no escapes in JSON.
fn label_of(pieces: [Piece]) -> List<u8> {
  all = pieces.flat_map(piece => match piece {
    :byte(byte) => List.filled(1, byte)
    :text(text) => copy text.bytes
  })

  concat(["x", all.filter(byte => byte >= ' ' and byte is not '"' | '\\')])
}

// A mark can only be found in a label that's as she saw it.
test "whatever bytes a label has, it's sent as it was written or not at all" (pieces: List<Piece>) {
  written = label_of(pieces)
  expected = match written.utf8().map(text => labels.tidy(text)) {
    some(text) => Label.of(text) else "(too long)"
    none => "(not UTF-8)"
  }

  start = `{"at":"1970-01-01T00:00:00Z","pulse":true,`
  plain = Report { at: Moment.from_ms(0), window: "Zoë", call: "Zoë", pulse: true }
  expect parse_report(concat([start, `"call":"Zoë","window":"`, written, `"}`]))
    == Report { ..plain, window: expected }
  expect parse_report(concat([start, `"window":"Zoë","call":"`, written, `"}`]))
    == Report { ..plain, call: expected }
}

type Repeats = Int where 0 <= it <= 2_000

test "she's in a call just if the line says so, however long its label" (
  text: Text,
  repeats: Repeats,
) {
  call = each("", " ", "\u{200B}", "\u{FE0F} ", "\u{E0020}").repeat(repeats) + text
  report = parse_report(json.encode(Line { at: Moment.from_ms(0), call })) else panic("it's valid")
  expect (report.call is some(sent) and not labels.is_blank(sent)) == not labels.is_blank(call)
}

test "a label that's too long is withheld whole" {
  expect fitted("a".repeat(1_000)).size == 1_000
  expect fitted("a".repeat(1_001)) == "(too long)"
}

test "packing keeps every report in order, in batches that fit" (waiting: List<Report>) {
  groups = pack(waiting)
  expect groups.flat_map(group => group) == waiting
  expect groups.all(group => group.size == 1 or json.encode(group).size <= batch_size + 1)
}
