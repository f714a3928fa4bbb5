// A project that begins with a quote is taken to be a text whose project she left out.
import ./desk { desk_with }

table Quote    | code: Str {
  single       | "'"
  left_single  | "‘"
  right_single | "’"
  modifier     | "ʼ"
  double       | `"`
  left_double  | "“"
  right_double | "”"
  low_double   | "„"
}

test "a mark that lacks its project is refused, and none of it is kept" {
  var desk = desk_with([])
  for line in [
    `PRIVATE "Dr Lee"`,
    "PRIVATE 'Dr Lee'",
    "PRIVATE “my health” oncology",
    `RULE "big client" widget`,
    "RULE „acme“ acme",
    `FIX 2026-03-02 12:00 13:00 "acme"`,
  ] {
    expect desk.ask(line) == "ERR name"
  }

  expect desk.ask("RULES") == "OK 0"
  expect desk.ask(`PRIVATE health "Dr Lee"`) == "OK #1 erased 0"
  expect desk.ask("RULE o'brien obrien") == "OK #2"
}

// Whatever follows the quote, accepting it would keep a part of her text as a project's name.
test "no part of a text in quotes is ever taken for a project" (
  opening: Quote,
  words: List<Text>,
  closing: Quote,
  rest: Text,
) {
  var desk = desk_with([])
  start = each("RULE", "PRIVATE", "FIX today 09:00 10:00")
  unseen = each("", "\u{200B}", "\u{FE0F}")
  quoted = "{unseen}{opening.code}{words.join(" ")}{closing.code}"
  expect desk.ask("{start} {quoted} {rest}") == "ERR name"
  expect desk.ask("RULES") == "OK 0" and desk.ask("FIXES") == "OK 0"
}

test "a project may have a quote anywhere but at its start" (quote: Quote) {
  name = each("o{quote.code}brien", "jones{quote.code}")
  var desk = desk_with(["RULE {name} a", "PRIVATE {name} b", "FIX today 09:00 10:00 {name}"])
  expect desk.rows("TOTALS")[1] == "1:00:00 {name}"
}
