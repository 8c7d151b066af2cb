import ./banter { Turn, panels_of }
import ./notation
import ./timing

test "the chart marks each landing, chime and point" {
  expect draw(panels_of("in: /bc hu\nout: f ~(~)u")) == """
    beat     1       5
    inside   B-C-  H-U-
    outside   F-     U-
    chimes    21     2
    point     oi     =

    5 chimes. Inside 1, outside 2. Outside wins.

    """
}

test "a long duet goes on in a new row after 32 beats" {
  rows = draw(panels_of("in: {"a".repeat(32)}b")).lines()
  expect rows[1] == "inside   {"A-".repeat(32)}"
  expect rows[6..8] == ["beat     33", "inside   B-"]
}

expect verdict(panels_of("in: a")) == "0 chimes. Inside 0, outside 0. A draw."
expect verdict(panels_of("out: b\nin: b")) == "1 chime. Inside 1, outside 0. Inside wins."

const cold_shoulder: Str = embed "../exchanges/cold-shoulder.glass"
const hold_still: Str = embed "../exchanges/hold-still.glass"
const mud_and_suds: Str = embed "../exchanges/mud-and-suds.glass"

test "the exchanges end as they're meant to" {
  expect verdict(panels_of(cold_shoulder)) == "7 chimes. Inside 0, outside 7. Outside wins."
  expect verdict(panels_of(hold_still)) == "38 chimes. Inside 18, outside 20. Outside wins."
  expect verdict(panels_of(mud_and_suds)) == "24 chimes. Inside 12, outside 12. A draw."
}

test "the chart's lanes have each stroke in its own columns, in every row" (turns: List<Turn>) {
  source = banter.script_of(turns)
  parts = timing.schedule(notation.parse(source))
  rows = draw(panels_of(source)).lines()
  for (label, part) in [("inside", parts.inside), ("outside", parts.outside)] {
    drawn = rows.filter(row => row.starts_with(label)).map(row => copy row.pad_end(9 + 64)[9..])
    var expected = ""
    for stroke in part.strokes {
      expected = expected.pad_end(stroke.start)
        + stroke.letter.capital().pad_end(stroke.end - stroke.start, '-')
    }

    expect drawn.join("").trim_end() == expected
  }
}
