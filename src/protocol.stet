// Parses a line from her console into a request.
import time
import ./calendar { Calendar, Days }
import ./labels
import ./rejection { Rejection }

const max_days_summed = 366

pub type Request = query(Query) | quit

pub type Query = help | screens(Days)

pub table Verb | arguments: Str | purpose: Str {
  screens      | "[DAY [DAY]]"  | "how long each screen had your attention"
  help         | ""             | "this list"
  quit         | ""             | "hang up"
}

pub fn parse(line: [u8], calendar: Calendar) -> Request {
  text = labels.tidy(line.utf8() else fail Rejection.unknown)
  words = text.split(' ').list()
  verb = Verb.from_name(words[0].lower_ascii()) else fail Rejection.unknown
  arguments = words[1..]
  match (verb, arguments) {
    (:screens, _) => :query(:screens(parse_days(arguments, calendar, max_days_summed)))
    (:help, []) => :query(:help)
    (:quit, []) => :quit
    else => fail Rejection.args
  }
}

fn parse_day(word: Str, calendar: Calendar) -> time.Date {
  calendar.parse_day(word) else fail Rejection.date
}

fn parse_days(words: [Str], calendar: Calendar, max_days: Int) -> Days {
  if words.size > 2 { fail Rejection.args }
  first = parse_day(words.first() else "today", calendar)
  last = parse_day(words.last() else "today", calendar)
  if last < first { fail Rejection.order }
  days = Days { first, last }
  if days.count() > max_days { fail Rejection.long }
  days
}
