// Types that several tests generate values of.
import ./reports { Report }

pub type ScreenId = cloud | desktop | laptop
pub type Minute = Int where 0 <= it <= 15

// This is enough to take a label or a token past its limit.
pub type Repeats = Int where 0 <= it <= 2_000

// A screen reports the same every minute. Bursts are short and close, so that they often overlap.
pub data Burst { screen: ScreenId, start: Minute, minutes: Minute }

// Returns its copies of a report, whose own time is minute 0.
pub fn Burst.copies_of(self, report: Report) -> List<Report> {
  List.filled_by(@minutes + 1, i => Report { ..report, at: report.at + 1m * (@start + i) })
}
