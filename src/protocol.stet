// Parses a line from her console into a request.
import time
import ./calendar { Calendar, Days }
import ./projects { ProjectName }
import ./rejection { Rejection }
import ./reports { ScreenName }
import ./sheets { Step }
import ./texts

const max_days_summed = 366
const max_days_listed = 31

// BILL is neither a query nor a command, since it reads for long and then writes.
pub type Request = query(Query) | command(Command) | bill(SheetRequest) | quit

pub type Query =
  | help
  | totals(Days)
  | screens(Days)
  | stretches(Days)
  | interruptions(Days)
  | timeline(Days)
  | unsorted(Days)
  | rules
  | fixes(Days)
  | sheet(SheetRequest)
  | bills                  // BILLS
  | rows_of_bill(id: Int)  // BILLS n

pub type Command =
  | rule(project: ProjectName, text: Text)
  | shared(text: Text)
  | remote(screen: ScreenName, text: Text)
  | private(project: ProjectName, text: Text)
  | fix(from: Int, to: Int, owner: NamedOwner)
  | undo(id: Int)

pub type NamedOwner = project(ProjectName) | away | unknown

pub data SheetRequest { project: ProjectName, days: Days, step: Step? }

pub table Verb  | arguments: Str              | purpose: Str {
  totals        | "[DAY [DAY]]"               | "time per project, away and unknown"
  screens       | "[DAY [DAY]]"               | "how long each screen had your attention"
  stretches     | "[DAY [DAY]]"               | "unbroken work of five minutes or more"
  interruptions | "[DAY [DAY]]"               | "what ended each stretch, and how long you took to return"
  timeline      | "[DAY]"                     | "each window in turn, with its project and the reason"
  unsorted      | "[DAY [DAY]]"               | "the windows and calls that still need a rule"
  rule          | "PROJECT TEXT"              | "a label that contains TEXT is for PROJECT"
  shared        | "TEXT"                      | "a label that contains TEXT follows the surrounding work"
  remote        | "SCREEN TEXT"               | "SCREEN is a remote session, shown by windows with TEXT"
  private       | "PROJECT TEXT"              | "a label that contains TEXT is for PROJECT, and is never stored"
  rules         | ""                          | "your rules, with their numbers"
  fix           | "DAY FROM TO OWNER"         | "give that time to a project, away or unknown"
  fixes         | "[DAY [DAY]]"               | "your corrections, with their numbers"
  sheet         | "PROJECT DAY DAY [MINUTES]" | "what you'd bill, rounded to 6, 15, 30 or 60 minutes"
  bill          | "PROJECT DAY DAY [MINUTES]" | "record that sheet as billed"
  bills         | "[NUMBER]"                  | "your bills, with their numbers, or the rows of one"
  undo          | "NUMBER"                    | "remove a rule, a correction or a bill"
  help          | ""                          | "this list"
  quit          | ""                          | "hang up"
}

pub fn parse(line: [u8], calendar: Calendar) -> Request {
  text = texts.tidy(line.utf8() else fail Rejection.unknown)
  words = text.split(' ').list()
  verb = Verb.from_name(words[0].lower_ascii()) else fail Rejection.unknown
  arguments = words[1..]
  match (verb, arguments) {
    (:totals, _) => :query(:totals(parse_days(arguments, calendar, max_days_summed)))
    (:screens, _) => :query(:screens(parse_days(arguments, calendar, max_days_summed)))
    (:stretches, _) => :query(:stretches(parse_days(arguments, calendar, max_days_listed)))
    (:interruptions, _) => :query(:interruptions(parse_days(arguments, calendar, max_days_listed)))
    (:timeline, _) => :query(:timeline(parse_days(arguments, calendar, 1)))
    (:unsorted, _) => :query(:unsorted(parse_days(arguments, calendar, max_days_summed)))

    // She has left the project out, or put it in quotes. SHEET and BILL take such a name, since an
    // earlier version did.
    (:rule | :private, [name, ..]) | (:fix, [_, _, _, name, ..]) if begins_with_quote(name) =>
      fail Rejection.name
    (:rule, [name, _, ..]) => :command(:rule(parse_project(name), parse_text(arguments[1..])))
    (:shared, [_, ..]) => :command(:shared(parse_text(arguments)))
    (:remote, [name, _, ..]) => :command(:remote(parse_screen(name), parse_text(arguments[1..])))
    (:private, [name, _, ..]) => :command(:private(parse_project(name), parse_text(arguments[1..])))
    (:rules, []) => :query(:rules)
    (:fix, [day, from, to, owner]) =>
      :command(parse_fix(parse_day(day, calendar), from, to, owner, calendar))
    (:fixes, _) => :query(:fixes(parse_days(arguments, calendar, max_days_summed)))
    (:sheet, _) => :query(:sheet(parse_sheet(arguments, calendar)))
    (:bill, _) => :bill(parse_sheet(arguments, calendar))
    (:bills, []) => :query(:bills)
    (:bills, [id]) => :query(:rows_of_bill(parse_id(id)))
    (:undo, [id]) => :command(:undo(parse_id(id)))
    (:help, []) => :query(:help)
    (:quit, []) => :quit
    else => fail Rejection.args
  }
}

fn parse_project(word: Str) -> ProjectName {
  ProjectName.of(texts.caseless(word)) else fail Rejection.name
}

fn begins_with_quote(word: Str) -> Bool {
  texts.canonical(word).chars.first() is some(c) and texts.plain_char(c) is '\'' | '"'
}

fn parse_screen(word: Str) -> ScreenName {
  ScreenName.of(word.lower_ascii()) else fail Rejection.screen
}

fn parse_text(words: [Str]) -> Text {
  text = without_quotes(texts.canonical(words.join(" ")))
  if text.is_empty() { fail Rejection.args }  // It would match every label.
  text
}

// Drops one pair of quotes from around the whole text, and any blanks just inside them.
fn without_quotes(text: Str) -> Text {
  [first, .., last] = text.char_list()[..] else return text
  match (texts.plain_char(first), texts.plain_char(last)) {
    ('\'', '\'') | ('"', '"') => text[first.utf8_size()..text.size - last.utf8_size()].trim()
    else => text
  }
}

fn parse_day(word: Str, calendar: Calendar) -> time.Date {
  calendar.parse_day(word) else fail Rejection.date
}

fn parse_days(words: [Str], calendar: Calendar, max_days: Int) -> Days {
  if words.size > 2 { fail Rejection.args }
  first = parse_day(words.first() else "today", calendar)
  last = parse_day(words.last() else "today", calendar)
  if last < first { fail Rejection.order }
  days = Days { first, last }
  if days.count() > max_days { fail Rejection.long }
  days
}

fn parse_sheet(words: [Str], calendar: Calendar) -> SheetRequest {
  if words.size is not 3 | 4 { fail Rejection.args }
  SheetRequest {
    project: parse_project(words[0]),
    days: parse_days(words[1..3], calendar, max_days_summed),
    step: words.get(3).map(word => parse_step(word)),
  }
}

fn parse_step(word: Str) -> Step { Step.of(parse_number(word)) else fail Rejection.args }

fn parse_id(word: Str) -> Int { parse_number(word.trim_prefix("#")) }

fn parse_number(word: Str) -> Int { word.parse_digits(10) else fail Rejection.args }

fn parse_fix(day: time.Date, from: Str, to: Str, owner: Str, calendar: Calendar) -> Command {
  start = calendar.parse_time(day, from) else fail Rejection.time
  end = calendar.parse_time(day, to) else fail Rejection.time
  if end <= start { fail Rejection.order }
  :fix(start, end, parse_owner(owner))
}

fn parse_owner(word: Str) -> NamedOwner {
  match texts.caseless(word) {
    "away" => :away
    "unknown" => :unknown
    else => :project(parse_project(word))
  }
}
