// Counts the edits that can change whose time a day is. A long bill is worked out while reports and
// commands go on, and these counts tell which of its days have to be worked out again.
import server/store

const seconds_per_day = 86_400

// No count ever goes down.
pub type Edits { by_utc_day: store.Table<Int, Size> = store.Table(), of_every_day: Size = 0 }

pub Edits is store.Tables

pub fn Edits.new() -> Edits { Edits {} }

// Notes an edit of the seconds in from..to.
pub fn Edits.note(edit self, from: Int, to: Int) {
  for day in utc_day(from)..=utc_day(to - 1) {
    @by_utc_day.put(day, (@by_utc_day.get(day) else 0) + 1)
  }
}

pub fn Edits.note_every_day(edit self) { @of_every_day += 1 }

// This grows with each edit of a second in from..to, and with some that are only near it.
pub fn Edits.count(self, from: Int, to: Int) -> Int {
  @of_every_day + @by_utc_day.all().from(utc_day(from)).through(utc_day(to - 1)).values().sum()
}

fn utc_day(second: Int) -> Int { second.floor_div(seconds_per_day) }
