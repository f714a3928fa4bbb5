// Works out a day from what's stored. Nothing that's worked out is saved, so a late report or a new
// rule shows in the next answer.
import ./account { Entry }
import ./attention { Event }
import ./calendar { Period }
import ./labels { LabelId }
import ./projects { Owner }
import ./reports { ScreenName }
import ./sorting { Meaning }
import ./state { State }

pub data Day {
  screens: List<ScreenName>,  // In order of name. A Focus has a position in this list.
  entries: List<Entry>,       // One for each second.
}

pub fn work_out(state: State, period: Period) -> Day {
  claim result.entries.size == period.to - period.from

  rows = state.samples.all().from(period.from - attention.lookback).before(period.to).to_list()
  screens = Set.of(rows.map(((key, _)) => key.1)).keys().sorted()
  events = rows.map((((second, name), sample)) => {
    Event { second, screen: screens.find(name) else panic("every screen was listed"), sample }
  })

  focuses = attention.follow(events, screens.size, period.from, period.to)
  Day { screens, entries: account.assign(focuses, meanings_in(state, events)) }
}

fn meanings_in(state: State, events: [Event]) -> Map<LabelId, Meaning> {
  rules = state.window_rules.all().values()
  var meanings = Map<LabelId, Meaning>()
  for event in events {
    id = event.sample.window else continue
    if not meanings.has(id) {
      meanings[id] = sorting.meaning_of(state.labels.text(id), rules)
    }
  }

  meanings
}

pub fn totals(state: State, periods: [Period]) -> Map<Owner, Int> {
  // The totals add up to the time that was asked about, whatever has been reported.
  claim result.values().sum() == periods.sum(period => period.to - period.from)

  var seconds = Map<Owner, Int>()
  for period in periods {
    account.add_up(edit seconds, work_out(state, period).entries)
  }

  seconds
}
