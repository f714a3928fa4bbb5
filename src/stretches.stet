// Finds the stretches in which she worked on one project without a break.
import ./account { Entry }
import ./projects { Owner, ProjectId }

// She can look elsewhere for this many seconds without breaking a stretch.
pub const max_glance = 30

// A stretch is worth telling her about from this many seconds.
const min_long_stretch = 300

// Consecutive seconds that have one owner, and are all in a call or all not.
pub data Span { from: Int, to: Int, owner: Owner, is_call: Bool }

// A call isn't unbroken work, even if it's about the project.
pub fn Span.is_work_on(self, project: ProjectId) -> Bool {
  @owner == :project(project) and not @is_call
}

// Appends entries, the first of which is for the second `start`.
pub fn extend(edit spans: List<Span>, start: Int, entries: [Entry]) {
  for offset, entry in entries {
    (second, is_call) = (start + offset, entry.focus is :call(_))
    if edit spans.last() is some(last) and last.owner == entry.owner and last.is_call == is_call {
      last.to = second + 1
    } else {
      spans.push(Span { from: second, to: second + 1, owner: entry.owner, is_call })
    }
  }
}

// `glanced` is how many of its seconds she spent elsewhere.
pub data Stretch { project: ProjectId, from: Int, to: Int, glanced: Int = 0 }

pub fn Stretch.seconds(self) -> Int { @to - @from }

pub fn Stretch.is_long(self) -> Bool { @seconds() >= min_long_stretch }

// Glances may take a tenth as long as the work so far, so that flitting never passes for focus.
fn Stretch.can_resume_at(self, second: Int) -> Bool {
  gap = second - @to
  gap <= max_glance and (@glanced + gap) * 10 <= @seconds() - @glanced
}

// Returns every stretch, however short, in order. They don't overlap.
pub fn find(spans: [Span]) -> List<Stretch> {
  var found = List<Stretch>()
  for index, span in spans {
    if found.last() is some(last) and span.from < last.to { continue }
    if span.owner is :project(project) and not span.is_call {
      found.push(grow(Stretch { project, from: span.from, to: span.to }, spans[index + 1..]))
    }
  }

  found
}

fn grow(take stretch: Stretch, later: [Span]) -> Stretch {
  for span in later {
    if span.is_call or not stretch.can_resume_at(span.from) { break }
    if span.is_work_on(stretch.project) {
      stretch.glanced += span.from - stretch.to
      stretch.to = span.to
    }
  }

  stretch
}
