// Works out a day from what's stored. Nothing that's worked out is saved, so a late report or a new
// rule shows in the next answer.
import ./attention { Event, Focus }
import ./calendar { Period }
import ./reports { ScreenName }
import ./state { State }

pub data Day {
  screens: List<ScreenName>,  // In order of name. A Focus has a position in this list.
  focuses: List<Focus>,       // One for each second.
}

pub fn work_out(state: State, period: Period) -> Day {
  rows = state.samples.all().from(period.from - attention.lookback).before(period.to).to_list()
  screens = Set.of(rows.map(((key, _)) => key.1)).keys().sorted()
  events = rows.map((((second, name), sample)) => {
    Event { second, screen: screens.find(name) else panic("every screen was listed"), sample }
  })

  Day { screens, focuses: attention.follow(events, screens.size, period.from, period.to) }
}
