data Drawn { cells: List<Text>, label: Text? }

// A row with a label has the most columns, as in every listing.
test "a listing reads as if its labels had been laid out with the rest" (drawn: List<Drawn>) {
  var known = Labels(), rows = List<Row>(), whole = List<List<Text>>()
  for it in drawn {
    cells: List<Text> = ["x"] + it.cells.first_items(2).map(cell => "{cell}x")
    if cells.size == 3 and it.label is some(text) {
      label = known.admit(text)
      rows.push(Row { cells, label })
      whole.push(cells + [known.text(label)])
    } else {
      rows.push(Row { cells })
      whole.push(cells)
    }
  }

  expected = "OK {whole.size}\n{unicode.format_table(whole, [])}".trim_end()
  expect listing(rows).map(line => line.text(known)).join("\n") == expected
}
