// A reply's lines. A day's labels may take more memory than is left, so a line only refers to its
// label, which is looked up as the line is sent.
import unicode
import ./labels { LabelId, Labels }

// A label is always a row's last column.
pub data Row { cells: List<Text>, label: LabelId? = none }

pub data ReplyLine { start: Text, label: LabelId? = none }

pub fn ReplyLine.text(self, known: Labels) -> Text {
  label = @label else return @start
  "{@start}{known.text(label)}".trim_end()  // A window may have no title.
}

// Returns OK and a count, and then the rows with their columns lined up.
pub fn listing(take rows: List<Row>) -> List<ReplyLine> {
  // A label's column is laid out with this in it, so that the one before is padded.
  stand_in = "?"
  ends = rows.map(row => row.label)
  var cells = List<List<Text>>()
  for row in take rows {
    cells.push(if row.label is none { take row.cells } else { take row.cells + [stand_in] })
  }

  var lines: List<ReplyLine> = [ReplyLine { start: "OK {ends.size}" }]
  for index, text in unicode.format_table(cells, []).lines() {
    label = ends[index]
    lines.push(ReplyLine {
      start: if label is none { text } else { text.trim_suffix(stand_in) },
      label,
    })
  }

  lines
}
