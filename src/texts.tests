// What it means for a label to contain a text, from her line to the label, for rules and marks
// alike.
import ./desk { Part, desk_with }
import ./fingerprints { Fingerprint, Salt }
import ./labels { Labels }
import ./projects { ProjectId }
import ./reports { Label }
import ./sorting { Rules, meaning_of, session_shown_by }
import ./times { test_day }

fn rules_from(line: Str) -> Rules { Rules(desk_with([line]).state.window_rules.all().values()) }

// Returns whether the text makes the label private, and whether as a rule it sorts the label.
fn matches(text: Str, label: Str) -> (Bool, Bool) {
  var known = desk_with(["PRIVATE health {text}"]).state.labels
  id = known.admit(label)
  rules = rules_from("RULE acme {text}")
  (known.row(id) is :hidden(_), meaning_of(label, rules) is :clear(_))
}

fn every_character() -> List<Char> {
  List.filled_by(0x110000, code => Char.of(u32(code))).filter_map(it => it)
}

const apostrophes = "'|‘|’|ʼ"
const quotes = "\"|“|”|„"
const dashes = "-|\u{2010}|\u{2011}|\u{2012}|\u{2013}|\u{2014}|\u{2015}|\u{2212}"

// Each has several spellings that read the same, which are between the bars.
pub table Letter | plain: Str | spellings: Str {
  i              | "i"        | "i|I|ı|İ|I\u{307}"
  accented_i     | "j"        | "í|Í|i\u{301}|ı\u{301}"
  e              | "e"        | "e|E"
  accented_e     | "f"        | "é|É|e\u{301}|e\u{34F}\u{301}"
  heart          | "h"        | "\u{2764}|\u{2764}\u{FE0E}|\u{2764}\u{FE0F}"
  space          | " "        | " |\u{A0}|\t| \u{FE0F} "
  apostrophe     | "'"        | apostrophes
  quote          | "\""       | quotes
  dash           | "-"        | dashes
}

pub table Unseen | code: Str {
  nothing        | ""
  joiner         | "\u{200D}"
  selector       | "\u{E0100}"
  filler         | "\u{3164}"
}

pub data Spelling { choice: u8, unseen: Unseen }
pub data Glyph { letter: Letter, typed: Spelling, shown: Spelling }

fn Letter.spelled(self, spelling: Spelling) -> Text {
  choices = @spellings.split('|').list()
  "{choices[Int(spelling.choice) % choices.size]}{spelling.unseen.code}"
}

fn Glyph.as_quote(self) -> Letter {
  if Int(@letter) % 2 == 0 { :apostrophe } else { :quote }
}

pub fn as_typed(glyphs: [Glyph]) -> Text { glyphs.map(it => it.letter.spelled(it.typed)).join("") }

fn as_shown(glyphs: [Glyph]) -> Text { glyphs.map(it => it.letter.spelled(it.shown)).join("") }

fn reading_of(glyphs: [Glyph]) -> Text {
  glyphs.map(it => it.letter.plain).join("").words().list().join(" ")
}

// What she means by a text that reads like this.
fn meant_by(reading: Str) -> Text {
  match reading.char_list()[..] {
    ['\'', .., '\''] | ['"', .., '"'] => reading[1..reading.size - 1].trim()
    else => reading
  }
}

test "a label is compared as she would type it" {
  expect canonical("Microsoft\u{200B} Edge") == canonical("microsoft edge")
  expect canonical("Dr\u{A0}MÜLLER\n") == canonical("dr mu\u{308}ller")
  expect tidy("a\u{1B}[2J\r\nb") == "a [2J b"
}

test "a label with anything to see isn't blank" {
  expect not is_blank(each("0", " - ", "\u{200B}Sam", "\u{260E}\u{FE0F}", "\u{FFFD}"))
}

test "tidying makes a label no longer, and twice is the same as once" (label: Text) {
  expect tidy(label).size <= label.size
  expect tidy(tidy(label)) == tidy(label)
}

test "a text that isn't blank has a canonical form, so that no rule or mark matches every label" {
  for code in 0..0x10000 {
    text = "{Char.of(u32(code)) else continue}"
    expect canonical(text).is_empty() == is_blank(text)
  }
}

test "no invisible character gets a label past its mark" {
  var known = Labels()
  known.add_mark(1, Fingerprint("clinic", Salt { bytes: [0; 16] }), ProjectId(1))
  for c in "\u{AD}\u{61C}\u{200B}\u{200D}\u{200F}\u{202A}\u{202E}\u{2060}\u{2069}\u{FEFF}".chars {
    id = known.admit("The Cli{c}nic")
    expect known.row(id) == :hidden(ProjectId(1))
  }
}

test "no character that Unicode calls invisible makes a difference, in a text or a label" {
  set_time_limit(120s)
  for c in every_character().filter(it => unicode.is_default_ignorable(it)) {
    expect (c, matches("clinic", "The Cli{c}nic")) == (c, (true, true))
    expect (c, matches("cli{c}nic", "The Clinic")) == (c, (true, true))
  }
}

test "no letter's case makes a difference, in a text or a label" {
  set_time_limit(120s)
  for c in every_character() {
    for other in [unicode.upper_char(c), unicode.lower_char(c)] {
      if other == c { continue }
      expect (c, matches("a{c}b", "a{other}b")) == (c, (true, true))
      expect (c, matches("a{other}b", "a{c}b")) == (c, (true, true))
    }
  }
}

test "the forms of an apostrophe, a quote or a dash match each other, in a text or a label" {
  forms = each(apostrophes, quotes, dashes).split('|').list()
  for typed in forms {
    for shown in forms {
      expect (typed, shown, matches("a{typed}b", "a{shown}b")) == (typed, shown, (true, true))
    }
  }
}

test "nothing else is taken for an apostrophe, a quote or a dash" {
  set_time_limit(120s)
  forms = each(apostrophes, quotes, dashes).split('|').list()
  known = desk_with(["PRIVATE health a{forms[0]}b"]).state.labels
  rules = rules_from("RULE acme a{forms[0]}b")
  for c in every_character().first_items(0x10000) {
    if known.mark_on("a{c}b") is not none or meaning_of("a{c}b", rules) is :clear(_) {
      expect forms.has("{c}")
    }
  }
}

test "a text matches just the labels that read as if they contain it" (
  text: List<Glyph>,
  around: (Glyph, Glyph)?,
  before: List<Glyph>,
  after: List<Glyph>,
  is_inside: Bool,
) {
  label = if is_inside { before + text + after } else { before + after }
  line = if around is some((first, last)) {
    [Glyph { ..first, letter: first.as_quote() }]
      + text
      + [Glyph { ..last, letter: last.as_quote() }]
  } else {
    text
  }

  typed = as_typed(line)
  shown = as_shown(label)
  meant = meant_by(reading_of(line))
  if meant.is_empty() {
    // It would match every label.
    var desk = desk_with([])
    for command in ["PRIVATE health", "RULE acme", "SHARED", "REMOTE cloud"] {
      expect desk.ask("{command} {typed}") == "ERR args"
    }
  } else {
    is_contained = reading_of(label).contains(meant)
    expect matches(typed, shown) == (is_contained, is_contained)
  }
}

test "just one pair of quotes is dropped, and only from around the whole text" {
  command = each("RULE acme", "SHARED", "REMOTE cloud")
  for (typed, kept) in [
    ("„ Dr Lee “", "dr lee"),
    ("'O’Brien’", "o’brien"),
    (`""Lee""`, `"lee"`),
    (`"'Lee'"`, "'lee'"),
    (`"Lee'`, `"lee'`),
    (`Dr "Lee"`, `dr "lee"`),
    ("-Lee-", "-lee-"),
    ("”", "”"),
  ] {
    var desk = desk_with(["{command} {typed}"])
    expect desk.rows("RULES") == ["#1 {command} {kept}"]
  }
}

test "a rule and a mark that read the same are never both kept" (text: List<Glyph>) {
  rule = "RULE acme a{as_typed(text)}b"
  mark = "PRIVATE health a{as_shown(text)}b"
  for (first, second) in [(rule, mark), (mark, rule)] {
    var desk = desk_with([first])
    expect desk.ask(second) == "ERR clash"
  }
}

test "an accent counts, though an invisible character parts it from its letter" {
  expect matches("e", "e\u{34F}\u{301}") == (false, false)
}

test "a second dot on an i counts, so the text doesn't match every label that has an i" {
  text = "i\u{307}\u{307}"
  expect matches(text, text) == (true, true) and matches(text, "Inbox") == (false, false)
}

test "a viewer is recognized whatever the form of its punctuation" {
  rules = rules_from("REMOTE cloud Ann's box - Remote")
  expect session_shown_by("Ann’s box — Remote Desktop", rules) == "cloud"
}

test "a label that reads the same as its mark isn't stored" {
  (text, label) = each(
    ("\u{2764} Kim", "\u{2764}\u{FE0F} Kim - Messages"),
    ("Kim \u{2764}\u{FE0F}", "Kim \u{2764} - Messages"),
    ("clinic", "The Cli\u{34F}nic"),
    ("Dr Işık", "DR IŞIK - Results"),
    ("ipek", "İPEK - Messages"),
  )

  var desk = desk_with(["PRIVATE health {text}"])
  desk.play("laptop", test_day, [Part { from: "11:00", to: "12:00", window: Label(label) }])
  expect desk.rows("TIMELINE")[1..]
    == ["2027-02-28 11:00:00 1:00:00 health rule laptop window (private)"]
}

test "a label isn't stored for having a curly apostrophe or a long dash" {
  (text, label) = each(("O'Brien", "Dr O’Brien: biopsy"), ("Smith-Jones", "Dr Smith–Jones: bloods"))
  var desk = desk_with(["PRIVATE health {text}"])
  desk.play("laptop", test_day, [Part { from: "11:00", to: "12:00", window: Label(label) }])
  expect desk.rows("TIMELINE")[1..]
    == ["2027-02-28 11:00:00 1:00:00 health rule laptop window (private)"]
}

test "a label isn't stored for lacking the quotes that she put around its mark" {
  var desk = desk_with([`PRIVATE health "Dr Lee"`])
  desk.play("laptop", test_day, [Part { from: "11:00", to: "12:00", window: "Dr Lee: scan" }])
  expect desk.rows("TIMELINE")[1..]
    == ["2027-02-28 11:00:00 1:00:00 health rule laptop window (private)"]
}

test "a rule matches other punctuation, and the label is shown with its own" {
  var desk = desk_with(["RULE acme “Ann’s plan - Docs”"])
  desk.play("laptop", "2026-03-02", [
    Part { from: "09:00", to: "09:30", window: "Ann's plan — Docs" },
  ])
  expect desk.rows("TOTALS 2026-03-02") == ["23:29:00 unknown", "0:30:00 acme", "0:01:00 away"]
  expect desk.rows("TIMELINE 2026-03-02")[1]
    == "2026-03-02 09:00:00 0:30:00 acme rule laptop window Ann's plan — Docs"
}
