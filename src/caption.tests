import ./cartoon

fn around(text: [Char], position: Size) -> (Text, Text) {
  rest_of_word(text, position, cartoon.max_caption_width)
}

test "a caption is the current word, or as much of it as fits" {
  text = "a squeegee, uncharacteristically".char_list()
  expect around(text, 0) == ("", "")
  expect around(text, 4) == ("SQ", "EEGEE,")
  expect around(text, 12) == ("", "NCHARACTER…")
  expect around(text, 22) == ("…RACTE", "ISTIC…")
  expect around(text, 31) == ("…ERISTICALL", "")
}

test "a wide word is cut no shorter than it has to be" {
  text = "wwwwwwwwwwwwww".char_list()
  expect around(text, 0) == ("", "WWWWWWWWW…")
  expect around(text, 7) == ("…WWWW", "WWWW…")
  expect around(text, 13) == ("…WWWWWWWWW", "")

  // This fits whole, though it wouldn't with dots for its last letter.
  expect around("wwwwwwwwwwi".char_list(), 0) == ("", "WWWWWWWWWI")
}
