// Finds the stretches in which she worked on one project without a break.
import ./account { Entry }
import ./projects { Owner, ProjectId }

// She can look elsewhere for this many seconds without breaking a stretch.
pub const max_glance = 30

// A stretch is worth telling her about from this many seconds.
const min_long_stretch = 300

// Consecutive seconds that have one owner, and are all in a call or all not.
pub data Span { from: Int, to: Int, owner: Owner, is_call: Bool }

// A call isn't unbroken work, even if it's about the project.
pub fn Span.is_work_on(self, project: ProjectId) -> Bool {
  @owner == :project(project) and not @is_call
}

// Whether each span begins where the one before it ends.
pub spec fn is_timeline(spans: [Span]) -> Bool {
  every i, span in spans {
    span.from < span.to
      and (i == 0 or spans[i - 1].to == span.from)
      and every j in 0..i { spans[j].to <= span.from }
  }
}

spec fn ends_at(spans: [Span], second: Int) -> Bool {
  is_timeline(spans) and (spans.size == 0 or spans[spans.size - 1].to == second)
}

spec fn shows(spans: [Span], second: Int, entry: Entry) -> Bool {
  any span in spans {
    span.from <= second < span.to
      and span.owner == entry.owner
      and span.is_call == (entry.focus is :call(_))
  }
}

// Appends entries, the first of which is for the second `start`.
pub fn extend(edit spans: List<Span>, start: Int, entries: [Entry]) {
  claim if ends_at(old spans, start) {
    ends_at(spans, start + entries.size)
      and every i, entry in entries { shows(spans, start + i, entry) }
  }

  for offset, entry in entries {
    (second, is_call) = (start + offset, entry.focus is :call(_))
    if edit spans.last() is some(last) and last.owner == entry.owner and last.is_call == is_call {
      last.to = second + 1
    } else {
      spans.push(Span { from: second, to: second + 1, owner: entry.owner, is_call })
    }
  }
}

// `glanced` is how many of its seconds she spent elsewhere.
pub data Stretch { project: ProjectId, from: Int, to: Int, glanced: Int = 0 }

pub fn Stretch.seconds(self) -> Int { @to - @from }

pub fn Stretch.is_long(self) -> Bool { @seconds() >= min_long_stretch }

// Glances may take a tenth as long as the work so far, so that flitting never passes for focus.
pub fn Stretch.can_resume_at(self, second: Int) -> Bool {
  gap = second - @to
  gap <= max_glance and (@glanced + gap) * 10 <= @seconds() - @glanced
}

pub spec fn is_work(span: Span, project: ProjectId) -> Bool {
  span.owner is :project(id) and id == project and not span.is_call
}

// How long she worked on a project in the spans that begin before a second.
spec fn work_before(spans: [Span], project: ProjectId, second: Int) -> Int {
  spans.sum(span => if is_work(span, project) and span.from < second {
    span.to - span.from
  } else {
    0
  })
}

// Whether the glances from a stretch's start up to a second total at most a tenth of its work.
spec fn is_within_a_tenth(stretch: Stretch, spans: [Span], second: Int) -> Bool {
  work =
    work_before(spans, stretch.project, second) - work_before(spans, stretch.project, stretch.from)
  (second - stretch.from - work) * 10 <= work
}

// It has no call, no glance of over 30 seconds, and no more glances than a tenth of its work.
spec fn is_unbroken(stretch: Stretch, spans: [Span]) -> Bool {
  any span in spans { is_work(span, stretch.project) and span.from == stretch.from }
    and any span in spans { is_work(span, stretch.project) and span.to == stretch.to }
    and every span in spans {
      if stretch.from <= span.from < stretch.to { belongs_in(stretch, spans, span) }
    }
}

spec fn belongs_in(stretch: Stretch, spans: [Span], span: Span) -> Bool {
  if span.is_call or span.to > stretch.to { return false }
  if is_work(span, stretch.project) { return is_within_a_tenth(stretch, spans, span.from) }
  any work in spans {
    is_work(work, stretch.project) and span.from < work.from <= span.from + 30
  }
}

// Any later work on its project comes after a call, or after too long or too many glances.
spec fn is_whole(stretch: Stretch, spans: [Span]) -> Bool {
  every work in spans {
    if is_work(work, stretch.project) { work.from != stretch.to }
  }
    and every work in spans {
      if is_work(work, stretch.project) and work.from >= stretch.to {
        work.from - stretch.to > 30 or any span in spans {
          stretch.to <= span.from <= work.from
            and (span.is_call or not is_within_a_tenth(stretch, spans, span.from))
        }
      }
    }
}

// Returns every stretch, however short, in order. They don't overlap.
pub fn find(spans: [Span]) -> List<Stretch> {
  claim if is_timeline(spans) {
    every stretch in result { is_unbroken(stretch, spans) and is_whole(stretch, spans) }
  }

  // No second is in two stretches, and no work is left out of them all.
  claim if is_timeline(spans) {
    are_in_order(result) and every span in spans { is_covered(span, result) }
  }

  var found = List<Stretch>()
  for index, span in spans {
    invariant if is_timeline(spans) {
      are_in_order(found)
        and every stretch in found { is_unbroken(stretch, spans) and is_whole(stretch, spans) }
        and every i in 0..index { is_covered(spans[i], found) }
        and (index == spans.size or every stretch in found { stretch.from <= spans[index].from })
    }

    if found.last() is some(last) and span.from < last.to { continue }
    if span.owner is :project(project) and not span.is_call {
      found.push(grow(project, spans, index))
    }
  }

  found
}

pub spec fn are_in_order(found: [Stretch]) -> Bool {
  every i, stretch in found {
    stretch.from < stretch.to and every j in 0..i { found[j].to <= stretch.from }
  }
}

spec fn is_covered(span: Span, found: [Stretch]) -> Bool {
  span.is_call
    or span.owner is not :project(_)
    or any stretch in found { stretch.from <= span.from < stretch.to }
}

// Returns the stretch that begins with the span at `first`.
fn grow(project: ProjectId, spans: [Span], first: Size) -> Stretch {
  proved require first < spans.size and is_work(spans[first], project)
  claim result.project == project and result.from == spans[first].from
  claim if is_timeline(spans) { result.from < result.to and is_unbroken(result, spans) }
  claim if is_timeline(spans) { is_whole(result, spans) }

  var stretch = Stretch { project, from: spans[first].from, to: spans[first].to }
  for at in first + 1..spans.size {
    invariant if is_timeline(spans) {
      stretch.from < stretch.to <= spans[at - 1].to
        and stretch.to - stretch.from - stretch.glanced
          == work_before(spans, project, spans[at - 1].to)
            - work_before(spans, project, stretch.from)
        and every i in 0..at {
          if spans[i].from >= stretch.to { not spans[i].is_call and not is_work(spans[i], project) }
        }
    }

    invariant if is_timeline(spans) {
      is_unbroken(stretch, spans) and stretch.glanced * 11 <= stretch.to - stretch.from
    }

    span = spans[at]
    proof work_adds_up(spans, project, at)
    if span.is_call or not stretch.can_resume_at(span.from) { break }
    if span.is_work_on(stretch.project) {
      stretch.glanced += span.from - stretch.to
      stretch.to = span.to
    }
  }

  stretch
}

proof fn work_adds_up(spans: [Span], project: ProjectId, at: Int) {
  require 0 <= at < spans.size
  claim if is_timeline(spans) {
    work_before(spans, project, spans[at].to) - work_before(spans, project, spans[at].from)
      == if is_work(spans[at], project) { spans[at].to - spans[at].from } else { 0 }
  }
}
