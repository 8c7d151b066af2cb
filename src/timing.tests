// Draws the inside part and the outside one, with a character for each tick.
fn lanes(source: Str) -> [Text; 2] {
  parts = schedule(notation.parse(source))
  [lane(parts.inside), lane(parts.outside)]
}

fn lane(part: Part) -> Text {
  var text = ""
  for stroke in part.strokes {
    text = text.pad_end(stroke.start, '.')
      + stroke.letter.capital().pad_end(stroke.end - stroke.start, '-')
  }

  text
}

test "a reply comes in half a beat behind the last letter" {
  expect lanes("in: hi\nout: oh") == ["H-I-", "...O-H-"]
  expect lanes("out: hi~~\nin: oh") == ["...O-H-", "H-I-----"]
}

test "a slash moves the reply to the letter after it" {
  expect lanes("in: /mud\nout: suds") == ["M-U-D-", ".S-U-D-S-"]
}

test "a slash at the end makes the reply wait" {
  expect lanes("in: hi~ /\nout: oh") == ["H-I---", "......O-H-"]
}

test "a hurried letter has gone by the time that the reply lands" {
  expect lanes("in: (hi)\nout: oh") == ["HI", "..O-H-"]
}

test "a pause at the start delays the reply" {
  expect lanes("in: /mud\nout: (~)us") == ["M-U-D-", "..U-S-"]
}

test "a cleaner finishes one line, and rests a beat, before the next" {
  expect lanes("in: a\nin: b") == ["A-..B-", ""]
  expect lanes("in: /long\nout: a\nin: b") == ["L-O-N-G-..B-", ".A-"]
}

table Filler | text: Str {
  beat       | "~"
  half_beat  | "(~)"
  comma      | ","
  brackets   | "()"
}

test "a reply comes in half a beat behind a slash anywhere in a hold" (
  before: List<Filler>,
  after: List<Filler>,
) {
  so_far = each("~oh u", "(u)") + before.map(filler => filler.text).join("")
  rest = after.map(filler => filler.text).join("") + each("~", "(~) too")
  ticks_so_far = lanes("in: {so_far}")[0].size
  [held, reply] = lanes("in: {so_far}/{rest}\nout: a")
  expect held == lanes("in: {so_far}{rest}")[0]
  expect reply == ".".repeat(ticks_so_far + 1) + "A-"
}
