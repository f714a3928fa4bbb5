test "a label is compared as she would type it" {
  expect canonical("Microsoft\u{200B} Edge") == canonical("microsoft edge")
  expect canonical("Dr\u{A0}MÜLLER\n") == canonical("dr mu\u{308}ller")
  expect tidy("a\u{1B}[2J\r\nb") == "a [2J b"
}

test "a label with anything to see isn't blank" {
  expect not is_blank(each("0", " - ", "\u{200B}Sam", "\u{260E}\u{FE0F}", "\u{FFFD}"))
}

test "tidying makes a label no longer, and twice is the same as once" (label: Text) {
  expect tidy(label).size <= label.size
  expect tidy(tidy(label)) == tidy(label)
}

test "a text that isn't blank has a canonical form, so that no rule or mark matches every label" {
  for code in 0..0x10000 {
    text = "{Char.of(u32(code)) else continue}"
    expect canonical(text).is_empty() == is_blank(text)
  }
}
