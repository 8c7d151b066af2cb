// Runs the real main on a simulated machine. The tests in scenes/ share these helpers, and have a
// file for each subject.
import io
import server/scenarios { CommandResult, run_command, start_command }
import ./banter { Turn }

pub const good_script = "in: /um\nout: us\n"

// The machine starts with two scripts, in the files `good` and `bad`.
pub fn with_tool(scene: fn()) {
  files = [("good", good_script), ("bad", "in: hi\nout: at 8\n")]
  scenarios.run(main, autostart: false, files: files.map(x => (x.0, x.1.bytes)), scene)
}

// Unlike `scenarios.read_file_bytes`, this follows links.
pub fn contents(path: Path) -> List<u8>? {
  real_path = try scenarios.main_host().edit_disk(disk => {
    with Fs, Disk, FileInfo, FileControl = edit disk {
      some(io.real_path(path)) catch e {
        if e.reason is not :missing { panic("only a missing file can't be found") }
        none
      }
    }
  })

  scenarios.read_file_bytes(real_path.trim_prefix("/here/"))
}

// The duet and the score.
pub fn saved_in(folder: Path) -> (List<u8>?, List<u8>?) {
  (contents("{folder}/duet.wav"), contents("{folder}/score.svg"))
}

test "play prints the chart of a file, or of standard input" with scenarios {
  chart = """
    beat     1
    inside   U-M-
    outside   U-S-
    chimes    2 2
    point     o o

    4 chimes. Inside 0, outside 4. Outside wins.

    """
  with_tool(() => {
    expect run_command("play good") == CommandResult { stdout: chart }
    expect run_command("play -", input: good_script) == CommandResult { stdout: chart }
  })
}

fn expect_chart(script: Str, chart: Str) {
  with_tool(() => {
    expect run_command("play -", input: script) == CommandResult { stdout: chart }
  })
}

test "a slash in a hold lets the partner cut in during it" with scenarios {
  expect_chart(
    "in: you~~/~~\nout: (cute)\n",
    """
      beat     1       5
      inside   Y-O-U---------
      outside             CUTE
      chimes              121
      point               ooo

      4 chimes. Inside 0, outside 4. Outside wins.

      """,
  )

  expect_chart(
    "in: you/~~ too\nout: (cute)\n",
    """
      beat     1       5       9
      inside   Y-O-U-----  T-O-O-
      outside         CUTE
      chimes          121
      point           ooo

      4 chimes. Inside 0, outside 4. Outside wins.

      """,
  )

  expect_chart(
    "in: u/!(~~~)\nout: u(~/~~)\nin: u\n",
    """
      beat     1       5
      inside   U----  U-
      outside     U----
      chimes      2   2
      point       o   i

      4 chimes. Inside 2, outside 2. A draw.

      """,
  )
}

test "a slash after a hold, or in a held pause, cues the next letter" with scenarios {
  expect_chart(
    "in: you~~/ ~too\nout: us~/\nin: oh ~/~hi\nout: z\n",
    """
      beat     1       5       9       13      17
      inside   Y-O-U-----    T-O-O-  O-H-      H-I-
      outside                 U-S---            Z-
      chimes                  11                21
      point                   oi                oi

      5 chimes. Inside 2, outside 3. Outside wins.

      """,
  )
}

test "a lone CR ends a title or a comment" with scenarios {
  expect_chart(
    "title: T\rin: um\nout: us\n",
    """
      beat     1
      inside   U-M-
      outside     U-S-
      chimes
      point

      0 chimes. Inside 0, outside 0. A draw.

      """,
  )

  expect_chart(
    "# note\rin: /um\r# another\rout: us\r",
    """
      beat     1
      inside   U-M-
      outside   U-S-
      chimes    2 2
      point     o o

      4 chimes. Inside 0, outside 4. Outside wins.

      """,
  )
}

const line_break_message =
  "this unusual line break could hide a line in a comment or a title. Use an ordinary one"

test "an unusual line break in a comment or a title is refused with its place" with scenarios {
  (script, place) = each(
    ("# note\u{c}in: mud\nout: suds\n", "1:7"),
    ("out: oh\r\ntitle: Café\u{2028}in: mud\u{2028}out: suds\n", "2:12"),
    ("in: mud\n  # your turn\u{85}\n", "2:14"),
    ("\u{c}\nin: hi\n#\u{b}out: oh\u{2029}in: no\n", "3:2"),
  )

  with_tool(() => {
    scenarios.write_file("talk.glass", script)
    expect run_command(each("play talk.glass", "play talk.glass -o take", "reply talk.glass"))
      == CommandResult { exit_code: 1, stderr: "glass: talk.glass:{place}: {line_break_message}\n" }
    expect saved_in("take") == (none, none)
  })
}

test "a form feed on a blank line, or before a comment, is still just a space" with scenarios {
  script = "\u{c}\n\u{c}# page two\ntitle: Mud # in: suds\n{good_script}"
  with_tool(() => {
    expect run_command("play -", input: script) == run_command("play good")
  })
}

pub const slow_mud = "title: Slow Mud\ntempo: 70\nin:  /Mud~.\nout: Suds~!\n"

test "the chart counts beats, whatever the tempo" with scenarios {
  expect_chart(slow_mud, """
    beat     1       5
    inside   M-U-D---
    outside   S-U-D-S---
    chimes    2 2 2
    point     o o o

    6 chimes. Inside 0, outside 6. Outside wins.

    """)

  expect_chart(
    "in: /um\n  TEMPO:\t300  \r\nout: us\n",
    """
      beat     1
      inside   U-M-
      outside   U-S-
      chimes    2 2
      point     o o

      4 chimes. Inside 0, outside 4. Outside wins.

      """,
  )
}

test "a bad tempo, a second one and an unknown label are refused with their places" with scenarios {
  range = "the tempo has to be a whole number from 40 to 300, in digits alone"
  (script, complaint) = each(
    ("in: hi\ntempo: 39\n", "2:8: {range}"),
    ("tempo: 301\nin: hi\n", "1:8: {range}"),
    ("title: Brisk\n\ntempo: 90.5\nin: hi\n", "3:8: {range}"),
    ("tempo: 100\nin: hi\nout: oh\ntempo: 100\n", "4:1: the script already has a tempo"),
    ("speed: 70\nin: hi\n", "1:1: a line has to begin with in:, out:, title:, tempo: or #"),
  )

  with_tool(() => {
    scenarios.write_file("talk.glass", script)
    expect run_command("{each("play", "reply")} talk.glass")
      == CommandResult { exit_code: 1, stderr: "glass: talk.glass:{complaint}\n" }
  })
}

test "CR, CR LF and LF each count once in a mistake's line number" with scenarios {
  with_tool(() => {
    scenarios.write_file("mixed.glass", "# note\rin: hi\r\n\nout: at 8\n")
    expect run_command("play mixed.glass") == CommandResult {
      exit_code: 1,
      stderr: "glass: mixed.glass:4:9: there's no sign for this character. Use the letters A to Z, and spell numbers out\n",
    }
  })
}

test "play says what's wrong with a script, and where" with scenarios {
  with_tool(() => {
    expect run_command("play bad") == CommandResult {
      exit_code: 1,
      stderr: "glass: bad:2:9: there's no sign for this character. Use the letters A to Z, and spell numbers out\n",
    }

    scenarios.write_file("binary", [u8(0xff)])
    expect run_command("play binary")
      == CommandResult { exit_code: 1, stderr: "glass: binary:1:1: the script isn't UTF-8 text\n" }
    expect run_command("play absent")
      == CommandResult { exit_code: 2, stderr: "glass: \"absent\": no such file or folder\n" }
  })
}

test "a character in another encoding is refused with its place" with scenarios {
  with_tool(() => {
    // This is a curly apostrophe in Windows-1252.
    scenarios.write_file("pasted", concat(["in: hi\nout: it", [u8(0x92)], "s me\n"]))
    expect run_command("play pasted")
      == CommandResult { exit_code: 1, stderr: "glass: pasted:2:8: the script isn't UTF-8 text\n" }
  })
}

// The line and the column at which `play` refuses this script.
fn refused_at(script: [u8]) -> (Int, Int)? {
  complaint = try run_command("play -", input: script).stderr.strip_prefix("glass: -:")
  [line, column, ..] = complaint.split(':').list() else return none
  (try line.to_int(), try column.to_int())
}

test "any bytes are played, or refused with a place" (script: List<u8>) with scenarios {
  with_tool(() => {
    expect run_command("play -", input: script).exit_code == 0 or refused_at(script) is not none
  })
}

test "a stray byte is refused where a digit would be" (turns: List<Turn>, byte: u8) with scenarios {
  opening = each("", "\u{feff}", "# Größe\r\n\n{banter.script_of(turns)}")
  (before, after) = (opening + "out: “Oh—", each("", "”\nin: hi\n"))
  with_tool(() => {
    place = refused_at("{before}8{after}") else panic("a digit is refused")
    expect refused_at(concat([before, [byte | 0x80], after])) == place
  })
}

test "mirror lists the replies that meet each letter" with scenarios {
  with_tool(() => {
    expect run_command("mirror Um t") == CommandResult {
      stdout: """
        letter  two chimes  one chime
        U       U           C E I L O Q T W X Y
        M       S           B G H N O P Q R V X Z
        T       -           D E J K L P Q T U V W X

        """,
    }

    expect run_command("mirror").stdout.lines().size == 27
    expect run_command("mirror r2")
      == CommandResult { exit_code: 1, stderr: "glass: '2' isn't a letter from A to Z\n" }
  })
}

test "a reader that goes away ends the tool with 141" with scenarios {
  with_tool(() => {
    process = start_command("mirror")
    process.close_output()
    expect process.wait_for_exit(1m) == 141
  })
}

test "no tempo, on any line, changes the chart or the suggestions" (
  turns: List<Turn>,
  tempo: notation.Tempo,
  place: u8,
) with scenarios {
  plain = banter.script_of(turns)
  var rows = plain.lines().map(row => copy row)
  rows.insert(Int(place) % (rows.size + 1), "tempo: {tempo}")
  with_tool(() => {
    scenarios.write_file("words", "tea\nSuds!\nquite cute\n")
    for command in ["play -", "reply - --words words"] {
      expect run_command(command, input: rows.join("\n"))
        == CommandResult { stdout: run_command(command, input: plain).stdout }
    }
  })
}
