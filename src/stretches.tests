import ./attention
import ./labels

pub const acme = ProjectId(1)
pub const book = ProjectId(2)

pub type Activity = acme | book | acme_call | away | unknown

// Lays activities end to end from second 0, each for its number of seconds.
pub fn spans_of(parts: [(Activity, Int)]) -> List<Span> {
  sight = attention.Sight { screen: 0, label: labels.LabelId(1) }
  var spans = List<Span>(), start = 0
  for (activity, seconds) in parts {
    entry = match activity {
      :acme => Entry { owner: :project(acme), basis: :rule, focus: :window(sight) }
      :book => Entry { owner: :project(book), basis: :rule, focus: :window(sight) }
      :acme_call => Entry { owner: :project(acme), basis: :rule, focus: :call(sight) }
      :away => Entry { owner: :away, basis: :absent, focus: :away }
      :unknown => Entry { owner: :unknown, basis: :absent, focus: :unknown }
    }

    extend(edit spans, start, List.filled(seconds, entry))
    start += seconds
  }

  spans
}

fn bounds(parts: [(Activity, Int)]) -> List<(Int, Int)> {
  find(spans_of(parts)).map(stretch => (stretch.from, stretch.to))
}

test "a glance of up to 30 seconds doesn't break a stretch" {
  expect bounds([(:acme, 600), (:book, 20), (:unknown, 10), (:acme, 70)]) == [(0, 700)]
  expect bounds([(:acme, 600), (:book, 31), (:acme, 69)]) == [(0, 600), (600, 631), (631, 700)]
}

test "glances may total a tenth of the work so far, and no more" {
  expect bounds([(:acme, 100), (:unknown, 10), (:acme, 1)]) == [(0, 111)]
  expect bounds([(:acme, 99), (:unknown, 10), (:acme, 900)]) == [(0, 99), (109, 1_009)]
  expect bounds([(:acme, 300), (:away, 30), (:acme, 100), (:away, 10), (:acme, 1)]) == [(0, 441)]
  expect bounds([(:acme, 300), (:away, 30), (:acme, 99), (:away, 10), (:acme, 1)])
    == [(0, 429), (439, 440)]
}

test "a stretch doesn't end with a glance" {
  expect bounds([(:acme, 600), (:unknown, 5)]) == [(0, 600)]
}

test "any call breaks a stretch" {
  expect bounds([(:acme, 600), (:acme_call, 5), (:acme, 95)]) == [(0, 600), (605, 700)]
}

type Length = Int where 1 <= it <= 400

test "stretches don't overlap, have no call, and are nine tenths their project" (
  parts: List<(Activity, Length)>,
) {
  seconds = parts.flat_map(((activity, length)) => List.filled(length, activity))
  var end = 0
  for stretch in find(spans_of(parts.map(((activity, length)) => (activity, Int(length))))) {
    own = if stretch.project == acme { Activity.acme } else { Activity.book }
    inside = seconds[stretch.from..stretch.to]
    expect stretch.from >= end and not inside.has(:acme_call)
    expect inside.count(it => it == own) == stretch.seconds() - stretch.glanced
    expect inside.count(it => it == own) * 10 >= inside.size * 9

    // No work is left out.
    expect not seconds[end..stretch.from].any(it => it is :acme | :book)
    end = stretch.to
  }

  expect not seconds[end..].any(it => it is :acme | :book)
}

pub fn seconds_of(parts: [(Activity, Int)]) -> List<Activity> {
  parts.flat_map(((activity, length)) => List.filled(length, activity))
}

pub data ModelStretch { work: Activity, from: Int, to: Int }

// A slow model that goes a second at a time. It's written from README.md's words, and calls none
// of the program's code.
pub fn model_stretches(seconds: [Activity]) -> List<ModelStretch> {
  var found = List<ModelStretch>(), from = 0
  while from < seconds.size {
    work = seconds[from]
    var to = from + 1
    if work is :acme | :book {
      while seconds[to..].find(work) is some(glance) {
        if glance > 0 and not model_survives(seconds[from..to + glance], work, glance) { break }
        to += glance + 1
      }

      found.push(ModelStretch { work, from, to })
    }

    from = to
  }

  found
}

fn model_survives(so_far: [Activity], work: Activity, glance: Int) -> Bool {
  glance <= 30
    and not so_far.has(:acme_call)
    and so_far.count(it => it != work) <= so_far.count(it => it == work) / 10
}

// These are on either side of each limit.
const lengths: List<Int> = [1, 5, 6, 10, 29, 30, 31, 59, 60, 61, 100, 299, 300, 301]

pub type Pick = Int where 0 <= it < lengths.size

// She works on acme, and then turns to something else.
pub data Turn { work: Pick, other: Activity, length: Pick, is_work_skipped: Bool }

pub fn parts_of(turns: [Turn]) -> List<(Activity, Int)> {
  var parts = List<(Activity, Int)>()
  for turn in turns {
    // Generated numbers lean to the small, so that gives long work and short glances.
    if not turn.is_work_skipped { parts.push((:acme, lengths[lengths.size - 1 - turn.work])) }
    parts.push((turn.other, lengths[turn.length]))
  }

  parts
}

fn expect_as_modeled(parts: [(Activity, Int)]) {
  found = find(spans_of(parts)).map(stretch => ModelStretch {
    work: if stretch.project == acme { :acme } else { :book },
    from: stretch.from,
    to: stretch.to,
  })

  expect found == model_stretches(seconds_of(parts))
}

test "stretches agree with the model" (turns: List<Turn>) { expect_as_modeled(parts_of(turns)) }

test "stretches agree with the model for every two glances near the limits" {
  for work in [49, 50, 299, 300] {
    for first in [1, 5, 30, 31] {
      for second in 1..=31 {
        expect_as_modeled([(:acme, work), (:book, first), (:acme, 60), (:away, second), (:acme, 9)])
      }
    }
  }
}
