test "a line is a report only if it has a time and no stray field" {
  report = parse_report(`{"at":"2027-02-28T10:00:00.250+01:00","window":"a\tb","pulse":true}`)
  expect report?.window == "a b" and report?.at.ms() == 1_803_805_200_250
  expect parse_report(each(`{"window":"a"}`, `{"at":"2027-02-28T09:00:00Z","title":"a"}`, "a"))
    is none
}

test "a line's report says just what the line did" (report: Report) {
  expect parse_report(json.encode(report)) == Report {
    ..report,
    window: report.window.map(label => Label(labels.tidy(label))),
    call: report.call.map(label => Label(labels.tidy(label))),
  }
}

test "a label that's too long is withheld whole" {
  expect fitted("a".repeat(1_000)).size == 1_000
  expect fitted("a".repeat(1_001)) == "(too long)"
}

test "packing keeps every report in order, in batches that fit" (waiting: List<Report>) {
  groups = pack(waiting)
  expect groups.flat_map(group => group) == waiting
  expect groups.all(group => group.size == 1 or json.encode(group).size <= batch_size + 1)
}
