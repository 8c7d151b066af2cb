// The chart that `play` prints for a script's marks, line endings and tempo.
import server/scenarios { CommandResult, run_command }
import ../banter { Turn }
import ../main { good_script, slow_mud, with_tool }
import ../notation

// The chart of `good_script`.
const good_chart = """
  beat     1
  inside   U-M-
  outside   U-S-
  chimes    2 2
  point     o o

  4 chimes. Inside 0, outside 4. Outside wins.

  """

fn expect_chart(script: Str, chart: Str) {
  with_tool(() => {
    expect run_command("play -", input: script) == CommandResult { stdout: chart }
  })
}

test "play prints the chart of a file, or of standard input" with scenarios {
  with_tool(() => {
    expect run_command("play good") == CommandResult { stdout: good_chart }
    expect run_command("play -", input: good_script) == CommandResult { stdout: good_chart }
  })
}

test "a slash in a hold lets the partner cut in during it" with scenarios {
  expect_chart(
    "in: you~~/~~\nout: (cute)\n",
    """
      beat     1       5
      inside   Y-O-U---------
      outside             CUTE
      chimes              121
      point               ooo

      4 chimes. Inside 0, outside 4. Outside wins.

      """,
  )

  expect_chart(
    "in: you/~~ too\nout: (cute)\n",
    """
      beat     1       5       9
      inside   Y-O-U-----  T-O-O-
      outside         CUTE
      chimes          121
      point           ooo

      4 chimes. Inside 0, outside 4. Outside wins.

      """,
  )

  expect_chart(
    "in: u/!(~~~)\nout: u(~/~~)\nin: u\n",
    """
      beat     1       5
      inside   U----  U-
      outside     U----
      chimes      2   2
      point       o   i

      4 chimes. Inside 2, outside 2. A draw.

      """,
  )
}

test "a slash after a hold, or in a held pause, cues the next letter" with scenarios {
  expect_chart(
    "in: you~~/ ~too\nout: us~/\nin: oh ~/~hi\nout: z\n",
    """
      beat     1       5       9       13      17
      inside   Y-O-U-----    T-O-O-  O-H-      H-I-
      outside                 U-S---            Z-
      chimes                  11                21
      point                   oi                oi

      5 chimes. Inside 2, outside 3. Outside wins.

      """,
  )
}

test "dead heats are marked in each row of a long chart, and score nothing" with scenarios {
  expect_chart(
    "in: /hu missed a bit up there, my darling~~\nout: (~)u said the ladder to the bucket and rope\n",
    """
      beat     1       5       9       13      17      21      25      29
      inside   H-U-  M-I-S-S-E-D-  A-  B-I-T-  U-P-  T-H-E-R-E-  M-Y-  D-A-R-L-
      outside    U-  S-A-I-D-  T-H-E-  L-A-D-D-E-R-  T-O-  T-H-E-  B-U-C-K-E-T-
      chimes     2   2   1     1   1       1   1 1   1             1   1     1
      point      =   =   =     =   =       =   = =   =             =   =     =

      beat     33      37      41
      inside   I-N-G-----
      outside    A-N-D-  R-O-P-E-
      chimes     1 1 1
      point      = = o

      17 chimes. Inside 0, outside 1. Outside wins.

      """,
  )
}

test "a lone CR ends a title or a comment" with scenarios {
  expect_chart(
    "title: T\rin: um\nout: us\n",
    """
      beat     1
      inside   U-M-
      outside     U-S-
      chimes
      point

      0 chimes. Inside 0, outside 0. A draw.

      """,
  )

  expect_chart("# note\rin: /um\r# another\rout: us\r", good_chart)
}

test "a form feed on a blank line, or before a comment, is still just a space" with scenarios {
  script = "\u{c}\n\u{c}# page two\ntitle: Mud # in: suds\n{good_script}"
  with_tool(() => {
    expect run_command("play -", input: script) == run_command("play good")
  })
}

test "the chart counts beats, whatever the tempo" with scenarios {
  expect_chart(slow_mud, """
    beat     1       5
    inside   M-U-D---
    outside   S-U-D-S---
    chimes    2 2 2
    point     o o o

    6 chimes. Inside 0, outside 6. Outside wins.

    """)

  expect_chart("in: /um\n  TEMPO:\t300  \r\nout: us\n", good_chart)
}

test "no tempo, on any line, changes the chart or the suggestions" (
  turns: List<Turn>,
  tempo: notation.Tempo,
  place: u8,
) with scenarios {
  plain = banter.script_of(turns)
  var rows = plain.lines().map(row => copy row)
  rows.insert(Int(place) % (rows.size + 1), "tempo: {tempo}")
  with_tool(() => {
    scenarios.write_file("words", "tea\nSuds!\nquite cute\n")
    for command in ["play -", "reply - --words words"] {
      expect run_command(command, input: rows.join("\n"))
        == CommandResult { stdout: run_command(command, input: plain).stdout }
    }
  })
}
