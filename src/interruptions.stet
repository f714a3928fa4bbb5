// Finds what ended each long stretch, and how long she took to return to its project.
import ./projects { ProjectId }
import ./stretches { Span, Stretch }

// She's back once she stays for this many seconds, and not when she only looks in.
const min_return = 60

// Work that she takes up again after more seconds than this is a fresh start.
const max_absence = 4 * 3_600

pub type Outcome = back(at: Int) | not_yet | not_back

pub data Interruption { project: ProjectId, at: Int, cause: Span, outcome: Outcome }

fn Outcome.returned_at(self) -> Int? {
  if self is :back(second) { second } else { none }
}

// Whether a stretch would be a return to the project of one that has ended.
spec fn is_return(stretch: Stretch, ended: Stretch) -> Bool {
  stretch.project == ended.project
    and stretch.to - stretch.from >= 60
    and ended.to <= stretch.from <= ended.to + 14_400
}

spec fn is_first_return(returned_at: Int?, ended: Stretch, all: [Stretch]) -> Bool {
  second = returned_at else return every stretch in all { not is_return(stretch, ended) }
  any stretch in all { is_return(stretch, ended) and stretch.from == second }
    and every stretch in all {
      if is_return(stretch, ended) { second <= stretch.from }
    }
}

spec fn is_end_of(it: Interruption, ended: Stretch, all: [Stretch]) -> Bool {
  ended.to - ended.from >= 300
    and it.project == ended.project
    and it.at == ended.to
    and is_first_return(it.outcome.returned_at(), ended, all)
}

spec fn is_timely(it: Interruption, spans: [Span]) -> Bool {
  last = spans.last() else return false
  match it.outcome {
    :back(_) => true
    :not_yet => last.to < it.at + 14_400 + 90
    :not_back => last.to > it.at + 14_400
  }
}

spec fn is_listed_if_resumed(ended: Stretch, all: [Stretch], listed: [Interruption]) -> Bool {
  ended.to - ended.from < 300
    or every stretch in all { not is_return(stretch, ended) }
    or any it in listed { it.at == ended.to }
}

// The spans go up to the present, or else for well over four hours past any end that matters.
pub fn find(spans: [Span]) -> List<Interruption> {
  // Each is the end of a long stretch, and has the time that she was first back.
  claim if stretches.is_timeline(spans) {
    every it in result {
      any ended in stretches.find(spans) { is_end_of(it, ended, stretches.find(spans)) }
    }
  }

  // Every long stretch that she came back to is listed.
  claim if stretches.is_timeline(spans) {
    every ended in stretches.find(spans) {
      is_listed_if_resumed(ended, stretches.find(spans), result)
    }
  }

  // "Not back" is said only once her four hours are over, and "not yet" hardly any longer.
  claim if stretches.is_timeline(spans) {
    every it in result { is_timely(it, spans) }
  }

  all = stretches.find(spans)
  var found = List<Interruption>()
  for index, stretch in all {
    invariant if stretches.is_timeline(spans) {
      every i in 0..index { is_listed_if_resumed(all[i], all, found) }
    }

    if not stretch.is_long() { continue }
    returned_at = return_to(stretch, all[index + 1..])
    end = returned_at else (stretch.to + max_absence)
    cause = cause_among(between(spans, stretch.to, end), stretch.project) else continue

    // If she simply left and didn't come back, her work was over.
    if returned_at is none and cause.owner is :away | :unknown and not cause.is_call { continue }
    outcome: Outcome = match returned_at {
      some(second) => :back(second)
      none => if can_still_return(stretch, all[index + 1..], spans) { :not_yet } else { :not_back }
    }

    found.push(Interruption { project: stretch.project, at: stretch.to, cause, outcome })
  }

  found
}

fn return_to(ended: Stretch, later: [Stretch]) -> Int? {
  claim if stretches.are_in_order(later) and every stretch in later { ended.to <= stretch.from } {
    is_first_return(result, ended, later)
  }

  for stretch in later {
    if stretch.from - ended.to > max_absence { break }
    if stretch.project == ended.project and stretch.seconds() >= min_return { return stretch.from }
  }

  none
}

// Work that she took up just in time may not have lasted its minute yet.
fn can_still_return(ended: Stretch, later: [Stretch], spans: [Span]) -> Bool {
  claim spans.last() is some(last) and (result or last.to > ended.to + 14_400)
  claim if result
      and is_first_return(none, ended, later)
      and every it in later { ended.to <= it.from } {
    spans.last() is some(last) and last.to < ended.to + 14_400 + 90
  }

  (now, deadline) = (spans[spans.size - 1].to, ended.to + max_absence)
  if now <= deadline { return true }
  for stretch in later {
    if stretch.from > deadline { break }
    if stretch.project == ended.project and stretch.can_resume_at(now) {
      if not between(spans, stretch.to, now).any(span => span.is_call) { return true }
    }
  }

  false
}

// Returns the spans that begin in from..to.
fn between(spans: [Span], from: Int, to: Int) -> [Span] {
  claim if stretches.is_timeline(spans)
      and any span in spans { span.to == from }
      and any span in spans { span.from == to }
      and from < to {
    not result.is_empty()
  }

  spans[spans.partition_point(it => it.from < from)..spans.partition_point(it => it.from < to)]
}

// This passes over glances, such as at the invitation to a call.
fn cause_among(spans: [Span], project: ProjectId) -> Span? {
  lasting = spans.first_where(span => {
    span.is_call or (span.to - span.from > stretches.max_glance and not span.is_work_on(project))
  })

  lasting else spans.first()
}
