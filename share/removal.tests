fn at(position: Str) -> Removal {
  removed_on = time.Date.parse("2026-09-15") else never
  Removal { hours: 4_200, condition: :failed, removed_on, position }
}

// Each of these is either a space or can't be seen.
table Gap       | text: Str {
  space         | " "
  tab           | "\t"
  line_break    | "\n"
  no_break      | "\u{a0}"
  narrow        | "\u{202f}"
  ideographic   | "\u{3000}"
  zero_width    | "\u{200b}"
  joiner        | "\u{200d}"
  byte_order    | "\u{feff}"
  soft_hyphen   | "\u{ad}"
  left_to_right | "\u{200e}"
  variation     | "\u{fe0f}"
  hangul_filler | "\u{3164}"
  braille_blank | "\u{2800}"
  tag           | "\u{e0041}"
  annotation    | "\u{fff9}"
  control       | "\u{1}"
}

// Each of these can be seen, and has two spellings that are the same but for case or encoding.
table Glyph | text: Str | other_text: Str {
  n         | "n"       | "N"
  o         | "o"       | "O"
  slashed_o | "ø"       | "Ø"
  e         | "e"       | "E"
  acute_e   | "é"       | "E\u{200b}\u{301}"
  zero      | "0"       | "0"
  one       | "1"       | "1"
  stop      | "."       | "."
  dash      | "-"       | "-"
}

type Glyphs = List<Glyph> where it.size <= 4
type Gaps = List<(u8, Gap)> where it.size <= 8

fn spaced(pieces: [Text], gaps: Gaps) -> Text {
  var all = List<Text>()
  all.extend(pieces)
  for (place, gap) in gaps { all.insert(Int(place) % (all.size + 1), gap.text) }
  all.join("")
}

test "positions are the same just when what can be seen of them is" (
  glyphs: Glyphs,
  gaps: Gaps,
  other_glyphs: Glyphs,
  other_gaps: Gaps,
) {
  removal = at(spaced(glyphs.map(it => Text(it.text)), gaps))
  expect removal.has_position() == not glyphs.is_empty()
  for others in [glyphs, other_glyphs] {
    other = at(spaced(others.map(it => Text(it.other_text)), other_gaps))
    expect (other.identity() == removal.identity()) == (others == glyphs)
  }
}

test "a character is found among any gaps, unless another can be seen" (
  glyphs: Glyphs,
  gaps: Gaps,
) {
  found = only_visible_char(spaced(glyphs.map(it => Text(it.text)), gaps))
  expect found.map(c => "{c}") == if glyphs is [glyph] { some(Text(glyph.text)) } else { none }
}
