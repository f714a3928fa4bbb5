// Compares sheets and bills with a slow model, which is written from README.md's words. It takes
// each day's time from TOTALS and UNSORTED, and its reminder from TIMELINE, and calls none of the
// billing code.
import ./desk { Desk, desk_with }
import ./reports { Label, Report }
import ./times { at, clock, date_of, duration_of, seconds_in }

expect [449, 450, -450, -451].map(seconds => round(seconds, 15)) == [0, 900, 0, -900]

expect [0, 360, -900, 90_000].map(seconds => hours_text(seconds))
  == ["0.00", "0.10", "-0.25", "25.00"]

type Client = acme | book
type Window = acme | book | news
type DayOfMonth = Int where 1 <= it <= 4
type HalfMinutes = Int where 1 <= it <= 119

table Minutes | count: Int {
  six         | 6
  fifteen     | 15
  thirty      | 30
  sixty       | 60
}

type Edit =
  | fix(day: DayOfMonth, length: HalfMinutes, client: Client?)
  | report(day: DayOfMonth, window: Window)
  | rule(Client, Window)
  | undo(back: DayOfMonth)

// She edits the past, and then asks for a sheet and bills it.
data Round { edits: [Edit; 2], client: Client, one: DayOfMonth, other: DayOfMonth, step: Minutes? }

// Day 0 stands for the rounding row.
data ModelRow { day: Int, exact: Int, hundredths: Int }

data ModelBill {
  id: Int,
  client: Client,
  first: Int,
  last: Int,
  step: Int,
  rows: List<ModelRow>,
  shown: List<Text>,
}

type Model { desk: Desk, bills: List<ModelBill> = [], last_id: Int = 2 }

fn february(day: Int) -> Text { "2027-02-0{day}" }

// Adds up the rows of a listing that end with a text.
fn Model.seconds(edit self, line: Str, ending: Str) -> Int {
  @desk.rows(line).filter(row => row.ends_with(ending)).sum(row => seconds_in(row.cut(' ').0))
}

// Returns what a day's row has after its hours.
fn model_reminder(timeline: [Text], project: Str) -> Text {
  counted: List<(Text, Int)> = timeline.filter_map(row => {
    words = row.words().list()
    [_, _, duration, owner, reason, _, kind, ..] = words[..] else return none
    if owner != project or (kind != "call" and reason != "rule") { return none }
    (words[7..].join(" "), seconds_in(duration))
  })

  var ending = "", most = 0
  for (label, _) in counted {
    seconds = counted.filter(it => it.0 == label).sum(it => it.1)
    if seconds > most {
      ending = " {label}"
      most = seconds
    }
  }

  ending
}

fn model_hours(hundredths: Int) -> Text { (F64(hundredths) / 100.0).to_fixed(2) }

fn model_rounded(rows: [ModelRow], exact: Int, step: Int) -> Int {
  owed = exact + rows.sum(row => row.exact - row.hundredths * 36)
  choices = List.filled_by(201, i => (i - 100) * step * 100 / 60)
  choices.min_by(it => ((it * 36 - owed).abs(), -it)) else panic("there are choices")
}

fn Model.make(edit self, change: Edit) {
  line = match change {
    :fix(day, length, client) => {
      end = "00:{(length / 2).zero_pad(2)}:{length % 2 * 3}0"
      "FIX {february(day)} 00:00 {end} {client?.name else "away"}"
    }
    :report(day, window) => {
      moment = at("01:00") - 24h * (28 - day) + 1h * Int(window)
      return @desk.state.record("laptop", Report {
        at: moment,
        window: Label(window.name),
        pulse: true,
      })
    }
    :rule(client, window) => "RULE {client.name} {window.name}"
    :undo(back) => return @undo(max(@last_id + 1 - back, 0))
  }

  @last_id += 1
  expect @desk.ask(line) == "OK #{@last_id}"
}

fn Model.undo(edit self, id: Int) {
  reply = @desk.ask("UNDO {id}")
  client = @bills.first_where(bill => bill.id == id)?.client else return
  has_later = @bills.any(bill => bill.client == client and bill.id > id)
  expect reply == if has_later { "ERR later" } else { "OK" }
  if not has_later { @bills.retain(bill => bill.id != id) }
}

fn Model.bill(edit self, client: Client, first: Int, last: Int, asked_step: Int?) {
  earlier = @bills.filter(bill => bill.client == client)
  billed = earlier.flat_map(bill => bill.rows)
  step = asked_step else earlier.last()?.step else 15
  var rows = List<ModelRow>(), shown = List<Text>(), worked = 0
  for day in 0..=4 {
    is_covered = earlier.any(bill => bill.first <= day <= bill.last)
    is_in_view = is_covered or first <= day <= last
    seconds = if is_in_view { @seconds("TOTALS {february(day)}", client.name) } else { 0 }
    worked += seconds
    exact = seconds - billed.filter(row => row.day == day).sum(row => row.exact)
    hundredths = model_rounded(billed + rows, exact, step)
    if exact == 0 and (day > 0 or hundredths == 0) { continue }
    name = if day == 0 {
      "rounding"
    } else {
      "{february(day)} {if is_covered { "changed" } else { "new" }}"
    }

    rows.push(ModelRow { day, exact, hundredths })
    reminder = if day == 0 {
      ""
    } else {
      model_reminder(@desk.rows("TIMELINE {february(day)}"), client.name)
    }

    shown.push("{name} {duration_of(exact)} {model_hours(hundredths)}{reminder}")
  }

  hours = model_hours(rows.sum(row => row.hundredths))
  shown.push("total {duration_of(rows.sum(row => row.exact))} {hours}")
  days = "{february(first)} {february(last)}"
  arguments = "{client.name} {days} {asked_step.map(it => "{it}") else ""}"
  unsorted = "unsorted {duration_of(@seconds("UNSORTED {days}", ""))}"
  expect @desk.rows("SHEET {arguments}") == shown + [unsorted]

  reply = @desk.ask("BILL {arguments}")
  if rows.all(row => row.day == 0) {
    expect reply == "ERR empty"
    return
  }

  @last_id += 1
  expect reply == "OK #{@last_id} billed {hours}"
  @bills.push(ModelBill { id: @last_id, client, first, last, step, rows, shown })

  // No time is billed twice or lost.
  expect (billed + rows).sum(row => row.exact) == worked
  expect ((billed + rows).sum(row => row.hundredths) * 36 - worked).abs() <= step * 30
}

test "sheets and bills are as the model says, however the past moves" (rounds: List<Round>) {
  var model = Model { desk: desk_with(["RULE acme acme", "RULE book book"]) }
  for it in rounds.first_items(8) {
    for change in it.edits { model.make(change) }
    model.bill(it.client, min(it.one, it.other), max(it.one, it.other), it.step?.count)
    expect model.desk.rows("BILLS").size == model.bills.size
    for bill in copy model.bills { expect model.desk.rows("BILLS {bill.id}") == bill.shown }
  }
}

type Title =
  | acme_code
  | acme_plan
  | acme_book
  | book
  | terminal
  | news
  | merger_one
  | merger_two
  | clinic

type Few = Int where 1 <= it <= 3

// A few minutes on one screen, just after the visit before.
data Visit { minutes: Few, is_laptop: Bool, window: Title, call: Title?, fix: Client?, rarity: Few }

test "a reminder is as the model says, on both sides of midnight" (
  visits: List<Visit>,
  before: Few,
) {
  var desk = desk_with(["RULE acme acme", "RULE book book", "SHARED terminal"])
  var next = at("00:00") - 4m * before
  for visit in visits.first_items(20) {
    for _ in 0..visit.minutes {
      desk.state.record(if visit.is_laptop { "laptop" } else { "desktop" }, Report {
        at: next,
        window: Label(visit.window.name),
        call: if visit.rarity == 1 { visit.call.map(it => Label(it.name)) } else { none },
        pulse: true,
      })

      if visit.fix is some(client) and visit.minutes == 2 {
        times = "{date_of(next)} {clock(next)} {clock(next + 45s)}"
        expect desk.ask("FIX {times} {client.name}").starts_with("OK")
      }

      next += 1m
    }
  }

  for mark in ["acme merger", "book clinic"] { expect desk.ask("PRIVATE {mark}").starts_with("OK") }

  for date in ["2027-02-27", "2027-02-28"] {
    timeline = desk.rows("TIMELINE {date}")
    for project in ["acme", "book", "calls"] {
      rows = desk.rows("SHEET {project} 2027-02-27 2027-02-28")
      words = (rows.first_where(row => row.starts_with(date)) else "").words().list()
      ending = words[min(words.size, 4)..].map(word => " {word}").join("")
      expect ending == model_reminder(timeline, project)
    }
  }
}
