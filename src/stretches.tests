import ./attention
import ./labels

pub const acme = ProjectId(1)
pub const book = ProjectId(2)

pub type Activity = acme | book | acme_call | away | unknown

// Lays activities end to end from second 0, each for its number of seconds.
pub fn spans_of(parts: [(Activity, Int)]) -> List<Span> {
  sight = attention.Sight { screen: 0, label: labels.LabelId(1) }
  var spans = List<Span>(), start = 0
  for (activity, seconds) in parts {
    entry = match activity {
      :acme => Entry { owner: :project(acme), basis: :rule, focus: :window(sight) }
      :book => Entry { owner: :project(book), basis: :rule, focus: :window(sight) }
      :acme_call => Entry { owner: :project(acme), basis: :rule, focus: :call(sight) }
      :away => Entry { owner: :away, basis: :absent, focus: :away }
      :unknown => Entry { owner: :unknown, basis: :absent, focus: :unknown }
    }

    extend(edit spans, start, List.filled(seconds, entry))
    start += seconds
  }

  spans
}

fn bounds(parts: [(Activity, Int)]) -> List<(Int, Int)> {
  find(spans_of(parts)).map(stretch => (stretch.from, stretch.to))
}

test "a glance of up to 30 seconds doesn't break a stretch" {
  expect bounds([(:acme, 600), (:book, 20), (:unknown, 10), (:acme, 70)]) == [(0, 700)]
  expect bounds([(:acme, 600), (:book, 31), (:acme, 69)]) == [(0, 600), (600, 631), (631, 700)]
}

test "a stretch doesn't end with a glance" {
  expect bounds([(:acme, 600), (:unknown, 5)]) == [(0, 600)]
}

test "any call breaks a stretch" {
  expect bounds([(:acme, 600), (:acme_call, 5), (:acme, 95)]) == [(0, 600), (605, 700)]
}

type Length = Int where 1 <= it <= 400

test "stretches don't overlap, have no call, and are nine tenths their project" (
  parts: List<(Activity, Length)>,
) {
  seconds = parts.flat_map(((activity, length)) => List.filled(length, activity))
  var end = 0
  for stretch in find(spans_of(parts.map(((activity, length)) => (activity, Int(length))))) {
    own = if stretch.project == acme { Activity.acme } else { Activity.book }
    inside = seconds[stretch.from..stretch.to]
    expect stretch.from >= end and not inside.has(:acme_call)
    expect inside.count(it => it == own) == stretch.seconds() - stretch.glanced
    expect inside.count(it => it == own) * 10 >= inside.size * 9

    // No work is left out.
    expect not seconds[end..stretch.from].any(it => it is :acme | :book)
    end = stretch.to
  }

  expect not seconds[end..].any(it => it is :acme | :book)
}
