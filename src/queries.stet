// The commands that only read. Each returns a table.
import unicode
import ./calendar { Calendar, Days, duration_text }
import ./day
import ./protocol { Query, Verb }
import ./state { State }

type Row = List<Text>

// Returns the reply, which is OK and a count of the lines that follow.
pub fn run(state: State, query: Query, calendar: Calendar) -> Text {
  rows = match query {
    :help => help()
    :screens(days) => screens(state, days, calendar)
  }

  "OK {rows.size}\n{unicode.format_table(rows, [])}".trim_end()
}

fn help() -> List<Row> {
  Verb.all.map(verb => ["{verb.name.upper_ascii()} {verb.arguments}", "{verb.purpose}"])
}

// The longest comes first.
fn ranked(seconds: Map<Text, Int>) -> List<Row> {
  entries = seconds.entry_list().sorted_by(entry => (-entry.value, entry.key[..]))
  entries.map(entry => [duration_text(entry.value), entry.key])
}

fn screens(state: State, days: Days, calendar: Calendar) -> List<Row> {
  var seconds = Map<Text, Int>()
  for period in calendar.elapsed(days) {
    worked = day.work_out(state, period)
    for focus in worked.focuses {
      if focus is :window(sight) { seconds.increment(worked.screens[sight.screen]) }
    }
  }

  ranked(seconds)
}
