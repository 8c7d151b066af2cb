// Runs the real main on a simulated machine. The tests in scenes/ share these helpers, and have a
// file for each subject.
import io
import server/scenarios { CommandResult, run_command, start_command }
import ./banter { Turn }

pub const good_script = "in: /um\nout: us\n"

// The machine starts with two scripts, in the files `good` and `bad`.
pub fn with_tool(scene: fn()) {
  files = [("good", good_script), ("bad", "in: hi\nout: at 8\n")]
  scenarios.run(main, autostart: false, files: files.map(x => (x.0, x.1.bytes)), scene)
}

// Unlike `scenarios.read_file_bytes`, this follows links.
pub fn contents(path: Path) -> List<u8>? {
  real_path = try scenarios.main_host().edit_disk(disk => {
    with Fs, Disk, FileInfo, FileControl = edit disk {
      some(io.real_path(path)) catch e {
        if e.reason is not :missing { panic("only a missing file can't be found") }
        none
      }
    }
  })

  scenarios.read_file_bytes(real_path.trim_prefix("/here/"))
}

// The duet and the score.
pub fn saved_in(folder: Path) -> (List<u8>?, List<u8>?) {
  (contents("{folder}/duet.wav"), contents("{folder}/score.svg"))
}

test "play prints the chart of a file, or of standard input" with scenarios {
  chart = """
    beat     1
    inside   U-M-
    outside   U-S-
    chimes    2 2
    point     o o

    4 chimes. Inside 0, outside 4. Outside wins.

    """
  with_tool(() => {
    expect run_command("play good") == CommandResult { stdout: chart }
    expect run_command("play -", input: good_script) == CommandResult { stdout: chart }
  })
}

fn expect_chart(script: Str, chart: Str) {
  with_tool(() => {
    expect run_command("play -", input: script) == CommandResult { stdout: chart }
  })
}

test "a slash in a hold lets the partner cut in during it" with scenarios {
  expect_chart(
    "in: you~~/~~\nout: (cute)\n",
    """
      beat     1       5
      inside   Y-O-U---------
      outside             CUTE
      chimes              121
      point               ooo

      4 chimes. Inside 0, outside 4. Outside wins.

      """,
  )

  expect_chart(
    "in: you/~~ too\nout: (cute)\n",
    """
      beat     1       5       9
      inside   Y-O-U-----  T-O-O-
      outside         CUTE
      chimes          121
      point           ooo

      4 chimes. Inside 0, outside 4. Outside wins.

      """,
  )

  expect_chart(
    "in: u/!(~~~)\nout: u(~/~~)\nin: u\n",
    """
      beat     1       5
      inside   U----  U-
      outside     U----
      chimes      2   2
      point       o   i

      4 chimes. Inside 2, outside 2. A draw.

      """,
  )
}

test "a slash after a hold, or in a held pause, cues the next letter" with scenarios {
  expect_chart(
    "in: you~~/ ~too\nout: us~/\nin: oh ~/~hi\nout: z\n",
    """
      beat     1       5       9       13      17
      inside   Y-O-U-----    T-O-O-  O-H-      H-I-
      outside                 U-S---            Z-
      chimes                  11                21
      point                   oi                oi

      5 chimes. Inside 2, outside 3. Outside wins.

      """,
  )
}

test "a lone CR ends a title or a comment" with scenarios {
  expect_chart(
    "title: T\rin: um\nout: us\n",
    """
      beat     1
      inside   U-M-
      outside     U-S-
      chimes
      point

      0 chimes. Inside 0, outside 0. A draw.

      """,
  )

  expect_chart(
    "# note\rin: /um\r# another\rout: us\r",
    """
      beat     1
      inside   U-M-
      outside   U-S-
      chimes    2 2
      point     o o

      4 chimes. Inside 0, outside 4. Outside wins.

      """,
  )
}

const line_break_message =
  "this unusual line break could hide a line in a comment or a title. Use an ordinary one"

test "an unusual line break in a comment or a title is refused with its place" with scenarios {
  (script, place) = each(
    ("# note\u{c}in: mud\nout: suds\n", "1:7"),
    ("out: oh\r\ntitle: Café\u{2028}in: mud\u{2028}out: suds\n", "2:12"),
    ("in: mud\n  # your turn\u{85}\n", "2:14"),
    ("\u{c}\nin: hi\n#\u{b}out: oh\u{2029}in: no\n", "3:2"),
  )

  with_tool(() => {
    scenarios.write_file("talk.glass", script)
    expect run_command(each("play talk.glass", "play talk.glass -o take", "reply talk.glass"))
      == CommandResult { exit_code: 1, stderr: "glass: talk.glass:{place}: {line_break_message}\n" }
    expect saved_in("take") == (none, none)
  })
}

test "a form feed on a blank line, or before a comment, is still just a space" with scenarios {
  script = "\u{c}\n\u{c}# page two\ntitle: Mud # in: suds\n{good_script}"
  with_tool(() => {
    expect run_command("play -", input: script) == run_command("play good")
  })
}

pub const slow_mud = "title: Slow Mud\ntempo: 70\nin:  /Mud~.\nout: Suds~!\n"

test "the chart counts beats, whatever the tempo" with scenarios {
  expect_chart(slow_mud, """
    beat     1       5
    inside   M-U-D---
    outside   S-U-D-S---
    chimes    2 2 2
    point     o o o

    6 chimes. Inside 0, outside 6. Outside wins.

    """)

  expect_chart(
    "in: /um\n  TEMPO:\t300  \r\nout: us\n",
    """
      beat     1
      inside   U-M-
      outside   U-S-
      chimes    2 2
      point     o o

      4 chimes. Inside 0, outside 4. Outside wins.

      """,
  )
}

test "a bad tempo, a second one and an unknown label are refused with their places" with scenarios {
  range = "the tempo has to be a whole number from 40 to 300, in digits alone"
  (script, complaint) = each(
    ("in: hi\ntempo: 39\n", "2:8: {range}"),
    ("tempo: 301\nin: hi\n", "1:8: {range}"),
    ("title: Brisk\n\ntempo: 90.5\nin: hi\n", "3:8: {range}"),
    ("tempo: 100\nin: hi\nout: oh\ntempo: 100\n", "4:1: the script already has a tempo"),
    ("speed: 70\nin: hi\n", "1:1: a line has to begin with in:, out:, title:, tempo: or #"),
  )

  with_tool(() => {
    scenarios.write_file("talk.glass", script)
    expect run_command("{each("play", "reply")} talk.glass")
      == CommandResult { exit_code: 1, stderr: "glass: talk.glass:{complaint}\n" }
  })
}

test "CR, CR LF and LF each count once in a mistake's line number" with scenarios {
  with_tool(() => {
    scenarios.write_file("mixed.glass", "# note\rin: hi\r\n\nout: at 8\n")
    expect run_command("play mixed.glass") == CommandResult {
      exit_code: 1,
      stderr: "glass: mixed.glass:4:9: there's no sign for this character. Use the letters A to Z, and spell numbers out\n",
    }
  })
}

test "play says what's wrong with a script, and where" with scenarios {
  with_tool(() => {
    expect run_command("play bad") == CommandResult {
      exit_code: 1,
      stderr: "glass: bad:2:9: there's no sign for this character. Use the letters A to Z, and spell numbers out\n",
    }

    scenarios.write_file("binary", [u8(0xff)])
    expect run_command("play binary")
      == CommandResult { exit_code: 1, stderr: "glass: binary:1:1: the script isn't UTF-8 text\n" }
    expect run_command("play absent")
      == CommandResult { exit_code: 2, stderr: "glass: \"absent\": no such file or folder\n" }
  })
}

test "a character in another encoding is refused with its place" with scenarios {
  with_tool(() => {
    // This is a curly apostrophe in Windows-1252.
    scenarios.write_file("pasted", concat(["in: hi\nout: it", [u8(0x92)], "s me\n"]))
    expect run_command("play pasted")
      == CommandResult { exit_code: 1, stderr: "glass: pasted:2:8: the script isn't UTF-8 text\n" }
  })
}

// The line and the column at which `play` refuses this script.
fn refused_at(script: [u8]) -> (Int, Int)? {
  complaint = try run_command("play -", input: script).stderr.strip_prefix("glass: -:")
  [line, column, ..] = complaint.split(':').list() else return none
  (try line.to_int(), try column.to_int())
}

test "any bytes are played, or refused with a place" (script: List<u8>) with scenarios {
  with_tool(() => {
    expect run_command("play -", input: script).exit_code == 0 or refused_at(script) is not none
  })
}

test "a stray byte is refused where a digit would be" (turns: List<Turn>, byte: u8) with scenarios {
  opening = each("", "\u{feff}", "# Größe\r\n\n{banter.script_of(turns)}")
  (before, after) = (opening + "out: “Oh—", each("", "”\nin: hi\n"))
  with_tool(() => {
    place = refused_at("{before}8{after}") else panic("a digit is refused")
    expect refused_at(concat([before, [byte | 0x80], after])) == place
  })
}

test "mirror lists the replies that meet each letter" with scenarios {
  with_tool(() => {
    expect run_command("mirror Um t") == CommandResult {
      stdout: """
        letter  two chimes  one chime
        U       U           C E I L O Q T W X Y
        M       S           B G H N O P Q R V X Z
        T       -           D E J K L P Q T U V W X

        """,
    }

    expect run_command("mirror").stdout.lines().size == 27
    expect run_command("mirror r2")
      == CommandResult { exit_code: 1, stderr: "glass: '2' isn't a letter from A to Z\n" }
  })
}

test "a reader that goes away ends the tool with 141" with scenarios {
  with_tool(() => {
    process = start_command("mirror")
    process.close_output()
    expect process.wait_for_exit(1m) == 141
  })
}

fn run_reply(script: Str, words: Str, options: Str = "") -> CommandResult {
  var outcome = CommandResult {}
  with_tool(() => {
    scenarios.write_file("talk.glass", script)
    scenarios.write_file("words.txt", words)
    outcome = run_command("reply talk.glass --words words.txt {options}")
  })

  outcome
}

test "reply lists the best try for each spelling" with scenarios {
  outcome = run_reply("in: Mud~.\n", "tea\nside\nSuds!\nsuds\nus\n")
  expect outcome == CommandResult {
    stdout: """
      # 1. Wins 6, gives 0, chimes 6, mirrors 3.
      in: /Mud~.
      out: Suds!

      # 2. Wins 6, gives 0, chimes 6, mirrors 2.
      in: /Mud~.
      out: side

      # 3. Wins 3, gives 0, chimes 3, mirrors 0.
      in: Mu/d~.
      out: (tea)

      # 4. Wins 2, gives 0, chimes 2, mirrors 1.
      in: M/ud~.
      out: us

      """,
  }
}

test "reply keeps to a written slash, and says what it skipped" with scenarios {
  outcome = run_reply(
    "out: Oh, (it's) you~~/~~\n",
    "# Compliments\n\n  quite cute  \ncafé\n(so) cute\nyes/no\nme~\n",
    "--top 2",
  )
  expect outcome == CommandResult {
    stdout: """
      # 1. Wins 4, gives 0, chimes 4, mirrors 1.
      out: Oh, (it's) you~~/~~
      in: (quite cute)

      # 2. Wins 1, gives 0, chimes 1, mirrors 0.
      out: Oh, (it's) you~~/~~
      in: me~

      """,
    stderr: "glass: skipped 2 entries with a / or a mistake, the first at words.txt:4\n",
  }
}

test "reply counts a comment with an unusual line break among what it skipped" with scenarios {
  expect run_reply("in: mud\n", "tea\n# nice ones\u{2028}suds\n") == CommandResult {
    stdout: "# 1. Wins 2, gives 0, chimes 3, mirrors 0.\nin: m/ud\nout: (tea)\n",
    stderr: "glass: skipped 1 entry with a / or a mistake, the first at words.txt:2\n",
  }
}

test "reply allows for the rest after a cleaner's own line" with scenarios {
  outcome = run_reply("in: /Hi.\nout: Steady~~~~~~\nin: Oh, you~~~~~~\n", "cute\nus\n")
  expect outcome == CommandResult {
    stdout: """
      # 1. Wins 5, gives 0, chimes 5, mirrors 1.
      in: /Oh, you~~~~~~
      out: cute

      # 2. Wins 2, gives 0, chimes 2, mirrors 1.
      in: /Oh, you~~~~~~
      out: us

      """,
  }
}

test "reply lands where the replier comes free, or on its cue if that's later" with scenarios {
  script = "in: /you missed a bit\nout: nice ladder, nice mud~\n"
  expect run_reply(script, "suds\ntea\nus\nside\n") == CommandResult {
    stdout: """
      # 1. Wins 6, gives 0, chimes 6, mirrors 3.
      out: nice ladder, nice /mud~
      in: suds

      # 2. Wins 6, gives 0, chimes 6, mirrors 2.
      out: nice ladder, nice /mud~
      in: side

      # 3. Wins 3, gives 0, chimes 3, mirrors 0.
      out: nice ladder, nice mu/d~
      in: (tea)

      # 4. Wins 2, gives 0, chimes 2, mirrors 1.
      out: /nice ladder, nice mud~
      in: us

      """,
  }
}

test "reply can rank by mirrors first" with scenarios {
  outcome = run_reply("in: Nice ladder.\n", "every tuesday\nexecuted\nadded\n", "--mirrors")
  expect outcome == CommandResult {
    stdout: """
      # 1. Wins 10, gives 7, chimes 17, mirrors 5.
      in: /Nice ladder.
      out: executed

      # 2. Wins 5, gives 0, chimes 8, mirrors 3.
      in: Nice l/adder.
      out: (added)

      # 3. Wins 7, gives 0, chimes 8, mirrors 2.
      in: Ni/ce ladder.
      out: (every tuesday)

      """,
  }
}

test "reply says when nothing chimes" with scenarios {
  outcome = run_reply("in: Bye. /\n", "suds\nus\n")
  expect outcome == CommandResult { stdout: "No reply chimes.\n" }
}

test "reply refuses an earlier slash that nobody answers" with scenarios {
  outcome = run_reply("in: /um\nin: /mud\n", "suds\n")
  expect outcome == CommandResult {
    exit_code: 1,
    stderr: "glass: talk.glass:1:5: nobody cuts in at this /, since the next line isn't the partner's\n",
  }
}

test "reply refuses a script as play does" (bytes: List<u8>) with scenarios {
  script = concat([each("", "in: hi\nout: "), bytes])
  with_tool(() => {
    played = run_command("play -", input: script)
    if played.exit_code != 0 and not script.has('/') {
      expect run_command("reply -", input: script) == played
    }
  })
}

test "reply refuses a list with no usable entry" with scenarios {
  refused = "glass: words.txt: there's no usable entry\n"
  skipped = "glass: skipped 1 entry with a / or a mistake, the first at words.txt:2\n"
  expect run_reply("in: mud", each("", "# none\n \n"))
    == CommandResult { exit_code: 1, stderr: refused }
  expect run_reply("in: mud", "\nb2") == CommandResult { exit_code: 1, stderr: skipped + refused }
}

test "reply prints ten from the built-in list, or as many as it's asked for" with scenarios {
  with_tool(() => {
    scenarios.write_file("talk", "in: Nice ladder.")
    all = run_command("reply talk --top {Int.max_value()}").stdout.lines()
    expect all.size > 100 * 4
    expect run_command("reply talk").stdout.lines() == all[..10 * 4 - 1]
    expect run_command("reply talk --top 1").stdout.lines() == all[..3]
  })
}

test "either of reply's files may be standard input, but not both" with scenarios {
  with_tool(() => {
    scenarios.write_file("talk", "out: us")
    scenarios.write_file("words", "um")
    listed = CommandResult {
      stdout: "# 1. Wins 4, gives 0, chimes 4, mirrors 2.\nout: /us\nin: um\n",
    }

    expect run_command("reply - --words words", input: "  out: us \n") == listed
    expect run_command("reply talk --words -", input: "um") == listed
    expect run_command("reply - --words -", input: good_script) == CommandResult {
      exit_code: 2,
      stderr: "glass: the script and --words can't both be standard input\n",
    }
  })
}

test "reply exits with 2 for a wrong option or a file that can't be read" with scenarios {
  arguments = each("", "absent", "good --words absent", "good -o take", "good --top")
  count = each("0", "-1", "1.5", "two")
  with_tool(() => {
    expect run_command("reply {arguments}") is CommandResult { exit_code: 2, stdout: "", .. }
    expect run_command("reply good {each("--top", "--take")} {count}")
      is CommandResult { exit_code: 2, stdout: "", .. }
  })
}

test "--take prints the whole script with one suggestion in it" with scenarios {
  outcome = run_reply(
    "title: Suds\rin: /um\r\nout: us\n  IN:  (Missed a) bit~. Mud~.\n# your turn",
    "us\nsuds\n",
    "--take 2 --top 1",
  )
  expect outcome == CommandResult {
    stdout: """
      title: Suds
      in: /um
      out: us
        IN:  (Missed a) bit~. M/ud~.
      # your turn
      out: us

      """,
  }
}

test "reply accepts a tempo, and --take keeps it as written" with scenarios {
  (script, words) = ("in: Mud~.\nTempo:  40\n", "tea\nSuds!\n")
  expect run_reply(script, words) == CommandResult {
    stdout: """
      # 1. Wins 6, gives 0, chimes 6, mirrors 3.
      in: /Mud~.
      out: Suds!

      # 2. Wins 3, gives 0, chimes 3, mirrors 0.
      in: Mu/d~.
      out: (tea)

      """,
  }

  expect run_reply(script, words, "--take 1")
    == CommandResult { stdout: "in: /Mud~.\nTempo:  40\nout: Suds!\n" }
}

test "no tempo, on any line, changes the chart or the suggestions" (
  turns: List<Turn>,
  tempo: notation.Tempo,
  place: u8,
) with scenarios {
  plain = banter.script_of(turns)
  var rows = plain.lines().map(row => copy row)
  rows.insert(Int(place) % (rows.size + 1), "tempo: {tempo}")
  with_tool(() => {
    scenarios.write_file("words", "tea\nSuds!\nquite cute\n")
    for command in ["play -", "reply - --words words"] {
      expect run_command(command, input: rows.join("\n"))
        == CommandResult { stdout: run_command(command, input: plain).stdout }
    }
  })
}

test "--take refuses a suggestion that isn't there" with scenarios {
  outcome = run_reply("in: /mud\n", "suds\n(Suds!)\n", "--take 2")
  expect outcome == CommandResult {
    exit_code: 1,
    stderr: "glass: there's no suggestion 2, since reply found 1\n",
  }
}

test "--take refuses when nothing chimes" with scenarios {
  expect run_reply("in: Bye. /", "suds", "--take 1") == CommandResult {
    exit_code: 1,
    stderr: "glass: there's no suggestion 1, since reply found 0\n",
  }
}

// The four numbers in a suggestion's heading, after its own.
fn figures(heading: Str) -> List<Int> {
  heading.words().filter_map(word => word.trim_chars(ascii_set(",.")).to_int())[1..]
}

test "play scores a rally as reply said it would" with scenarios {
  options = each("", "--mirrors")
  with_tool(() => {
    var script = "in: Hello.\n", inside = 0, outside = 0, chimes = 0, mirrors = 0
    for round in 1..=3 {
      listing = run_command("reply - {options}", input: script).stdout.lines()
      [wins, gives, new_chimes, new_mirrors] =
        figures(listing[0]) else panic("there's a suggestion")
      inside += if round % 2 == 0 { wins } else { gives }
      outside += if round % 2 == 0 { gives } else { wins }
      chimes += new_chimes
      mirrors += new_mirrors

      script = run_command("reply - {options} --take 1", input: script).stdout
      chart = run_command("play -", input: script).stdout
      expect chart.contains("\n{chimes} chimes. Inside {inside}, outside {outside}. ")
      expect chart.lines().filter(row => row.starts_with("chimes")).sum(row => row.count("2"))
        == mirrors
    }
  })
}
