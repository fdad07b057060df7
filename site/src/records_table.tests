test "the pieces that are drawn of a note spell out both of its versions" (
  first: List<u8>,
  second: List<u8>,
) {
  words: [Str] = ["Face ", "cracked", " ", "\n", "\n\n", ". ", "worn ", "é"]
  [before, after] =
    [first, second].map(picks => picks.map(pick => words[pick % 8]).join("")) else never
  pieces = prose_diff.compare(as_prose(before), as_prose(after)).flat_map(row => row.pieces)
  expect pieces.filter(piece => piece.change is not :added).map(piece => piece.text).join("")
    == before
  expect pieces.filter(piece => piece.change is not :removed).map(piece => piece.text).join("")
    == after
}
