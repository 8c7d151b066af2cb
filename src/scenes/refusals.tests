// A script with a mistake is refused with its place.
import server/scenarios { CommandResult, run_command }
import ../banter { Turn }
import ../main { saved_in, with_tool }

test "play says what's wrong with a script, and where" with scenarios {
  with_tool(() => {
    expect run_command("play bad") == CommandResult {
      exit_code: 1,
      stderr: "glass: bad:2:9: there's no sign for this character. Use the letters A to Z, and spell numbers out\n",
    }

    scenarios.write_file("binary", [u8(0xff)])
    expect run_command("play binary")
      == CommandResult { exit_code: 1, stderr: "glass: binary:1:1: the script isn't UTF-8 text\n" }
    expect run_command("play absent")
      == CommandResult { exit_code: 2, stderr: "glass: \"absent\": no such file or folder\n" }
  })
}

test "a bracket that's never closed is refused where it opens" with scenarios {
  with_tool(() => {
    scenarios.write_file("talk.glass", "in: Hello.\nout: Oh, (quite cute\n")
    expect run_command("play talk.glass")
      == CommandResult { exit_code: 1, stderr: "glass: talk.glass:2:10: this ( is never closed\n" }
  })
}

test "CR, CR LF and LF each count once in a mistake's line number" with scenarios {
  with_tool(() => {
    scenarios.write_file("mixed.glass", "# note\rin: hi\r\n\nout: at 8\n")
    expect run_command("play mixed.glass") == CommandResult {
      exit_code: 1,
      stderr: "glass: mixed.glass:4:9: there's no sign for this character. Use the letters A to Z, and spell numbers out\n",
    }
  })
}

test "a bad tempo, a second one and an unknown label are refused with their places" with scenarios {
  range = "the tempo has to be a whole number from 40 to 300, in digits alone"
  (script, complaint) = each(
    ("in: hi\ntempo: 39\n", "2:8: {range}"),
    ("tempo: 301\nin: hi\n", "1:8: {range}"),
    ("title: Brisk\n\ntempo: 90.5\nin: hi\n", "3:8: {range}"),
    ("tempo: 100\nin: hi\nout: oh\ntempo: 100\n", "4:1: the script already has a tempo"),
    ("speed: 70\nin: hi\n", "1:1: a line has to begin with in:, out:, title:, tempo: or #"),
  )

  with_tool(() => {
    scenarios.write_file("talk.glass", script)
    expect run_command("{each("play", "reply")} talk.glass")
      == CommandResult { exit_code: 1, stderr: "glass: talk.glass:{complaint}\n" }
  })
}

const line_break_message =
  "this unusual line break could hide a line in a comment or a title. Use an ordinary one"

test "an unusual line break in a comment or a title is refused with its place" with scenarios {
  (script, place) = each(
    ("# note\u{c}in: mud\nout: suds\n", "1:7"),
    ("out: oh\r\ntitle: Café\u{2028}in: mud\u{2028}out: suds\n", "2:12"),
    ("in: mud\n  # your turn\u{85}\n", "2:14"),
    ("\u{c}\nin: hi\n#\u{b}out: oh\u{2029}in: no\n", "3:2"),
  )

  with_tool(() => {
    scenarios.write_file("talk.glass", script)
    expect run_command(each("play talk.glass", "play talk.glass -o take", "reply talk.glass"))
      == CommandResult { exit_code: 1, stderr: "glass: talk.glass:{place}: {line_break_message}\n" }
    expect saved_in("take") == (none, none)
  })
}

test "a character in another encoding is refused with its place" with scenarios {
  with_tool(() => {
    // This is a curly apostrophe in Windows-1252.
    scenarios.write_file("pasted", concat(["in: hi\nout: it", [u8(0x92)], "s me\n"]))
    expect run_command("play pasted")
      == CommandResult { exit_code: 1, stderr: "glass: pasted:2:8: the script isn't UTF-8 text\n" }
  })
}

// The line and the column at which `play` refuses this script.
fn refused_at(script: [u8]) -> (Int, Int)? {
  complaint = try run_command("play -", input: script).stderr.strip_prefix("glass: -:")
  [line, column, ..] = complaint.split(':').list() else return none
  (try line.to_int(), try column.to_int())
}

test "any bytes are played, or refused with a place" (script: List<u8>) with scenarios {
  with_tool(() => {
    expect run_command("play -", input: script).exit_code == 0 or refused_at(script) is not none
  })
}

test "a stray byte is refused where a digit would be" (turns: List<Turn>, byte: u8) with scenarios {
  opening = each("", "\u{feff}", "# Größe\r\n\n{banter.script_of(turns)}")
  (before, after) = (opening + "out: “Oh—", each("", "”\nin: hi\n"))
  with_tool(() => {
    place = refused_at("{before}8{after}") else panic("a digit is refused")
    expect refused_at(concat([before, [byte | 0x80], after])) == place
  })
}
