// Finds what ended each long stretch, and how long she took to return to its project.
import ./projects { ProjectId }
import ./stretches { Span, Stretch }

// She's back once she stays for this many seconds, and not when she only looks in.
const min_return = 60

// Work that she takes up again after more seconds than this is a fresh start.
const max_absence = 4 * 3_600

pub data Interruption { project: ProjectId, at: Int, cause: Span, returned_at: Int? }

pub fn find(spans: [Span]) -> List<Interruption> {
  all = stretches.find(spans)
  var found = List<Interruption>()
  for index, stretch in all {
    if not stretch.is_long() { continue }
    returned_at = return_to(stretch, all[index + 1..])
    end = returned_at else (stretch.to + max_absence)
    between = spans[
      spans.partition_point(it => it.from < stretch.to)..spans.partition_point(it => it.from < end)
    ]
    cause = cause_among(between, stretch.project) else continue

    // If she simply left and didn't come back, her work was over.
    if returned_at is none and cause.owner is :away | :unknown and not cause.is_call { continue }
    found.push(Interruption { project: stretch.project, at: stretch.to, cause, returned_at })
  }

  found
}

fn return_to(ended: Stretch, later: [Stretch]) -> Int? {
  for stretch in later {
    if stretch.from - ended.to > max_absence { break }
    if stretch.project == ended.project and stretch.seconds() >= min_return { return stretch.from }
  }

  none
}

// This passes over glances, such as at the invitation to a call.
fn cause_among(spans: [Span], project: ProjectId) -> Span? {
  lasting = spans.first_where(span => {
    span.is_call or (span.to - span.from > stretches.max_glance and not span.is_work_on(project))
  })

  lasting else spans.first()
}
