import ./banter { Turn, panels_of }
import ./notation

// The chimes, the inside cleaner's points and the outside cleaner's.
fn tally(source: Str) -> (Int, Int, Int) {
  panels = panels_of(source)
  (
    panels.sum(panel => panel.meetings().size),
    total_points(panels, :inside),
    total_points(panels, :outside),
  )
}

test "a mirrored reply takes two points a letter" {
  expect tally("in: /um\nout: us") == (4, 0, 4)
  expect tally("out: /um\nin: us") == (4, 4, 0)
}

test "the same word from the other side misses" { expect tally("in: /hi\nout: hi") == (0, 0, 0) }

test "the first speaker can win a point back by landing on the reply" {
  expect tally("in: /bc\nout: f") == (3, 1, 2)
}

test "a held letter can be met by each letter of the reply" {
  expect tally("in: u~~~\nout: uuu") == (6, 0, 6)
}

test "a dead heat chimes, and nobody scores" { expect tally("in: /hu\nout: (~)u") == (2, 0, 0) }

test "a cleaner at rest can't be met" { expect tally("in: d /\nout: d") == (0, 0, 0) }

test "the points match a model that compares every pair of letters" (turns: List<Turn>) {
  source = banter.script_of(turns)
  parts = timing.schedule(notation.parse(source))
  var chimes = 0, inside_points = 0, outside_points = 0
  for one in parts.inside.strokes {
    for other in parts.outside.strokes {
      if one.end <= other.start or other.end <= one.start { continue }
      for own in [one.letter.right_arm, one.letter.left_arm] {
        for theirs in [other.letter.right_arm, other.letter.left_arm] {
          if own.upward != theirs.upward or own.rightward != -theirs.rightward { continue }
          chimes += 1
          if one.start > other.start { inside_points += 1 }
          if other.start > one.start { outside_points += 1 }
        }
      }
    }
  }

  expect tally(source) == (chimes, inside_points, outside_points)
}

test "each cleaner's panels spell out their lines" (turns: List<Turn>) {
  panels = panels_of(banter.script_of(turns))
  for side in Side.all {
    var shown = panels.filter_map(panel => panel.stroke(side))
    shown.dedup()
    written = turns
      .filter(turn => turn.is_inside == (side == :inside))
      .flat_map(turn => ([turn.first] + turn.rest).map(((letter, _)) => letter))
    opening = if side == :inside { 2 } else { 0 }  // Every script opens with "hi".
    expect shown[opening..].map(stroke => stroke.letter) == written
  }
}

fn solo(words: Str) -> Part {
  timing.solo(notation.signs_of(words) else panic("it's well written"))
}

fn gain(partner: Str, reply: Str, delay: Size) -> Gain {
  forecast(solo(partner).strokes, solo(reply).strokes, delay)
}

test "a forecast counts wins, gifts, dead heats and mirrors" {
  expect gain("um", "us", delay: 1) == Gain { wins: 4, chimes: 4, mirrors: 2 }
  expect gain("um", "us", delay: 4) == Gain {}
  expect gain("bc", "f", delay: 1) == Gain { wins: 2, gives: 1, chimes: 3, mirrors: 1 }
  expect gain("hu", "(~)u", delay: 1) == Gain { chimes: 2, mirrors: 1 }
  expect gain("u~~~", "uuu", delay: 1) == Gain { wins: 6, chimes: 6, mirrors: 3 }
  expect gain("(uuu)", "u~", delay: 0) == Gain { gives: 4, chimes: 6, mirrors: 3 }
}

test "any two letters are forecast as they're played, from either side" {
  (one, other) = (each(Letter.all).name, each(Letter.all).name)
  wins = gain(one, other, delay: 1).wins
  expect tally("in: {one}\nout: {other}") == (wins, 0, wins)
  expect tally("out: {one}\nin: {other}") == (wins, wins, 0)
}
