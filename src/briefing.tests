import ./banter { panels_of }

test "each line is listed with the panel where it begins" {
  source = "in: /um\nout: us\nin: oh"

  // Panel 6 is a rest.
  expect first_panels_of(notation.parse(source), panels_of(source)) == [1, 2, 7]
}

test "a long line wraps between words, and a long word is split" {
  full = "a".repeat(row_chars)
  expect wrap(full.char_list()) == [full]
  expect wrap("{full} b".char_list()) == [full, "b"]
  expect wrap("b {full}cd e".char_list()) == ["b", full, "cd e"]
}

test "the briefing grows to hold a long script" {
  source = "in: a\n".repeat(20)
  expect draw(notation.parse(source), panels_of(source), 1500).height > 20 * row_height
}
