// Works out a day from what's stored. Nothing that's worked out is saved, so a late report or a new
// rule shows in the next answer.
import ./account { Entry }
import ./attention { Event }
import ./calendar { Period }
import ./corrections { Correction }
import ./labels { LabelId }
import ./old_data
import ./projects { Owner }
import ./reports { Sample, ScreenName }
import ./sorting { Meaning }
import ./state { SampleKey, State }
import ./stretches { Span }

pub data Day {
  screens: List<ScreenName>,  // In order of name. A Focus has a position in this list.
  entries: List<Entry>,       // One for each second.
}

// `now` is the present second, here and below.
pub fn work_out(state: State, period: Period, now: Int) -> Day {
  claim result.entries.size == period.to - period.from

  // Every stored correction is applied, in the order that she made them.
  claim every i, entry in result.entries {
    if corrections.latest_owner(state.corrections.entries().map(row => row.1), period.from + i)
        is some(owner) {
      entry.owner == owner
    }
  }

  corrected_day(state, period, state.corrections.all().values(), now)
}

// As long as a period's version is the same, so is all that `work_out` makes of it.
pub data Version { edits: Int, erased_labels: Int, now: Int }

pub fn version(state: State, period: Period, now: Int) -> Version {
  (from, to) = (period.from - account.reach - attention.lookback, period.to + account.reach)
  Version {
    edits: state.edits.count(from, to),
    erased_labels: state.labels.erased_total(),
    now: min(now, to),
  }
}

fn corrected_day(state: State, period: Period, all_corrections: [Correction], now: Int) -> Day {
  claim result.entries.size == period.to - period.from

  // What she corrected is as she said, whatever has been reported.
  claim every i, entry in result.entries {
    if corrections.latest_owner(all_corrections, period.from + i) is some(owner) {
      entry.owner == owner
    }
  }

  // The margins make a second's owner the same whichever period it's asked about in.
  wider = Period { from: period.from - account.reach, to: period.to + account.reach }
  corrected_owners = corrections.latest_owners(all_corrections, wider.from, wider.to)
  var day = reported_day(state, wider, corrected_owners, now)
  corrections.apply(edit day.entries, corrected_owners)
  day.entries = copy day.entries[account.reach..day.entries.size - account.reach]
  day
}

// Her corrections steer the seconds around them but aren't applied yet.
fn reported_day(state: State, period: Period, corrected_owners: [Owner?], now: Int) -> Day {
  claim result.entries.size == period.to - period.from

  (from, to) = (period.from, period.to)
  rows = samples_between(state, from - attention.lookback, to)
  stored_rules = state.window_rules.all().values()
  rules = sorting.Rules(stored_rules)
  remotes = stored_rules.filter_map(rule => rule.effect.remote_screen())
  screens = Set.of(rows.map(((key, _)) => key.1) + remotes).keys().sorted()
  events = rows.map((((second, name), sample)) => Event {
    second,
    screen: position(screens, name),
    sample,
  })

  windows = events.filter_map(event => event.sample.window)
  calls = events.filter_map(event => event.sample.call)
  var meanings = Map<LabelId, Meaning>(), viewers = Map<LabelId, Size>()
  for id in Set.of(windows + calls) {
    match state.labels.row(id) {
      :hidden(project) => meanings[id] = :clear(project)
      :shown(label) => {
        meanings[id] = sorting.meaning_of(label, rules)
        if sorting.session_shown_by(label, rules) is some(name) {
          viewers[id] = position(screens, name)
        }
      }
    }
  }

  is_remote = screens.map(name => remotes.has(name))
  focuses = attention.follow(events, is_remote, viewers, from, to)
  Day { screens, entries: account.assign(focuses, meanings, corrected_owners, now - from) }
}

fn samples_between(state: State, from: Int, to: Int) -> List<(SampleKey, Sample)> {
  var rows = state.samples.all().from(from).before(to).to_list()
  old_data.drop_blank_calls(edit rows, state.labels)
  rows
}

fn position(screens: [ScreenName], name: ScreenName) -> Size {
  screens.find(name) else panic("every screen was listed")
}

pub fn totals(state: State, periods: [Period], now: Int) -> Map<Owner, Int> {
  // The totals add up to the time that was asked about, whatever has been reported.
  claim result.values().sum() == periods.sum(period => period.to - period.from)

  var seconds = Map<Owner, Int>()
  for period in periods {
    account.add_up(edit seconds, work_out(state, period, now).entries)
  }

  seconds
}

// The periods are consecutive, so a span can go on past midnight.
pub fn spans(state: State, periods: [Period], now: Int) -> List<Span> {
  var found = List<Span>()
  for period in periods {
    stretches.extend(edit found, period.from, work_out(state, period, now).entries)
  }

  found
}
