table Piece       | text: Str  | is_hyphen: Bool {
  letter          | "a"        | false
  accented        | "é"        | false
  space           | " "        | false
  hyphen          | "-"        | true
  printers_hyphen | "\u{2010}" | true
  no_break_hyphen | "\u{2011}" | true
  wide_hyphen     | "\u{ff0d}" | true
}

test "a hyphen ends a line as a space after it would, and nothing but spaces is lost" (
  pieces: List<Piece>,
) {
  spaced = pieces.map(it => if it.is_hyphen { "{it.text} " } else { "{it.text}" }).join("")
  typed = pieces.map(it => it.text).join("")
  expect lines_of(typed) == spaced.words().list()
}
