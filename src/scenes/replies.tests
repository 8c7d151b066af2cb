// What `reply` prints and refuses. reply.tests compares its search with a slow model.
import server/scenarios { CommandResult, run_command }
import ../main { good_script, with_tool }

fn run_reply(script: Str, words: Str, options: Str = "") -> CommandResult {
  var outcome = CommandResult {}
  with_tool(() => {
    scenarios.write_file("talk.glass", script)
    scenarios.write_file("words.txt", words)
    outcome = run_command("reply talk.glass --words words.txt {options}")
  })

  outcome
}

// The listing.

test "reply lists the best try for each spelling" with scenarios {
  outcome = run_reply("in: Mud~.\n", "tea\nside\nSuds!\nsuds\nus\n")
  expect outcome == CommandResult {
    stdout: """
      # 1. Wins 6, gives 0, chimes 6, mirrors 3.
      in: /Mud~.
      out: Suds!

      # 2. Wins 6, gives 0, chimes 6, mirrors 2.
      in: /Mud~.
      out: side

      # 3. Wins 3, gives 0, chimes 3, mirrors 0.
      in: Mu/d~.
      out: (tea)

      # 4. Wins 2, gives 0, chimes 2, mirrors 1.
      in: M/ud~.
      out: us

      """,
  }
}

test "reply can rank by mirrors first" with scenarios {
  outcome = run_reply("in: Nice ladder.\n", "every tuesday\nexecuted\nadded\n", "--mirrors")
  expect outcome == CommandResult {
    stdout: """
      # 1. Wins 10, gives 7, chimes 17, mirrors 5.
      in: /Nice ladder.
      out: executed

      # 2. Wins 5, gives 0, chimes 8, mirrors 3.
      in: Nice l/adder.
      out: (added)

      # 3. Wins 7, gives 0, chimes 8, mirrors 2.
      in: Ni/ce ladder.
      out: (every tuesday)

      """,
  }
}

test "reply says when nothing chimes" with scenarios {
  outcome = run_reply("in: Bye. /\n", "suds\nus\n")
  expect outcome == CommandResult { stdout: "No reply chimes.\n" }
}

test "reply prints ten from the built-in list, or as many as it's asked for" with scenarios {
  with_tool(() => {
    scenarios.write_file("talk", "in: Nice ladder.")
    all = run_command("reply talk --top {Int.max_value()}").stdout.lines()
    expect all.size > 100 * 4
    expect run_command("reply talk").stdout.lines() == all[..10 * 4 - 1]
    expect run_command("reply talk --top 1").stdout.lines() == all[..3]
  })
}

test "reply allows for the rest after a cleaner's own line" with scenarios {
  outcome = run_reply("in: /Hi.\nout: Steady~~~~~~\nin: Oh, you~~~~~~\n", "cute\nus\n")
  expect outcome == CommandResult {
    stdout: """
      # 1. Wins 5, gives 0, chimes 5, mirrors 1.
      in: /Oh, you~~~~~~
      out: cute

      # 2. Wins 2, gives 0, chimes 2, mirrors 1.
      in: /Oh, you~~~~~~
      out: us

      """,
  }
}

test "reply lands where the replier comes free, or on its cue if that's later" with scenarios {
  script = "in: /you missed a bit\nout: nice ladder, nice mud~\n"
  expect run_reply(script, "suds\ntea\nus\nside\n") == CommandResult {
    stdout: """
      # 1. Wins 6, gives 0, chimes 6, mirrors 3.
      out: nice ladder, nice /mud~
      in: suds

      # 2. Wins 6, gives 0, chimes 6, mirrors 2.
      out: nice ladder, nice /mud~
      in: side

      # 3. Wins 3, gives 0, chimes 3, mirrors 0.
      out: nice ladder, nice mu/d~
      in: (tea)

      # 4. Wins 2, gives 0, chimes 2, mirrors 1.
      out: /nice ladder, nice mud~
      in: us

      """,
  }
}

test "the inside cleaner can reply to a long hold, with words from standard input" with scenarios {
  with_tool(() => {
    scenarios.write_file("talk.glass", "out: /Oh\nin: (a)\nout: u~~~~~~\n")
    expect run_command("reply talk.glass --words -", input: "(uu)\nmud\nlot\n") == CommandResult {
      stdout: """
        # 1. Wins 4, gives 0, chimes 4, mirrors 2.
        out: /u~~~~~~
        in: (uu)

        # 2. Wins 3, gives 0, chimes 3, mirrors 0.
        out: /u~~~~~~
        in: lot

        # 3. Wins 2, gives 0, chimes 2, mirrors 1.
        out: /u~~~~~~
        in: mud

        """,
    }
  })
}

// The word list.

test "reply keeps to a written slash, and says what it skipped" with scenarios {
  outcome = run_reply(
    "out: Oh, (it's) you~~/~~\n",
    "# Compliments\n\n  quite cute  \ncafé\n(so) cute\nyes/no\nme~\n",
    "--top 2",
  )
  expect outcome == CommandResult {
    stdout: """
      # 1. Wins 4, gives 0, chimes 4, mirrors 1.
      out: Oh, (it's) you~~/~~
      in: (quite cute)

      # 2. Wins 1, gives 0, chimes 1, mirrors 0.
      out: Oh, (it's) you~~/~~
      in: me~

      """,
    stderr: "glass: skipped 2 entries with a / or a mistake, the first at words.txt:4\n",
  }
}

test "reply counts a comment with an unusual line break among what it skipped" with scenarios {
  expect run_reply("in: mud\n", "tea\n# nice ones\u{2028}suds\n") == CommandResult {
    stdout: "# 1. Wins 2, gives 0, chimes 3, mirrors 0.\nin: m/ud\nout: (tea)\n",
    stderr: "glass: skipped 1 entry with a / or a mistake, the first at words.txt:2\n",
  }
}

test "reply refuses a list with no usable entry" with scenarios {
  refused = "glass: words.txt: there's no usable entry\n"
  skipped = "glass: skipped 1 entry with a / or a mistake, the first at words.txt:2\n"
  expect run_reply("in: mud", each("", "# none\n \n"))
    == CommandResult { exit_code: 1, stderr: refused }
  expect run_reply("in: mud", "\nb2") == CommandResult { exit_code: 1, stderr: skipped + refused }
}

test "either of reply's files may be standard input, but not both" with scenarios {
  with_tool(() => {
    scenarios.write_file("talk", "out: us")
    scenarios.write_file("words", "um")
    listed = CommandResult {
      stdout: "# 1. Wins 4, gives 0, chimes 4, mirrors 2.\nout: /us\nin: um\n",
    }

    expect run_command("reply - --words words", input: "  out: us \n") == listed
    expect run_command("reply talk --words -", input: "um") == listed
    expect run_command("reply - --words -", input: good_script) == CommandResult {
      exit_code: 2,
      stderr: "glass: the script and --words can't both be standard input\n",
    }
  })
}

// Taking a suggestion.

test "--take prints the whole script with one suggestion in it" with scenarios {
  outcome = run_reply(
    "title: Suds\rin: /um\r\nout: us\n  IN:  (Missed a) bit~. Mud~.\n# your turn",
    "us\nsuds\n",
    "--take 2 --top 1",
  )
  expect outcome == CommandResult {
    stdout: """
      title: Suds
      in: /um
      out: us
        IN:  (Missed a) bit~. M/ud~.
      # your turn
      out: us

      """,
  }
}

test "reply accepts a tempo, and --take keeps it as written" with scenarios {
  (script, words) = ("in: Mud~.\nTempo:  40\n", "tea\nSuds!\n")
  expect run_reply(script, words) == CommandResult {
    stdout: """
      # 1. Wins 6, gives 0, chimes 6, mirrors 3.
      in: /Mud~.
      out: Suds!

      # 2. Wins 3, gives 0, chimes 3, mirrors 0.
      in: Mu/d~.
      out: (tea)

      """,
  }

  expect run_reply(script, words, "--take 1")
    == CommandResult { stdout: "in: /Mud~.\nTempo:  40\nout: Suds!\n" }
}

test "--take refuses a suggestion that isn't there" with scenarios {
  outcome = run_reply("in: /mud\n", "suds\n(Suds!)\n", "--take 2")
  expect outcome == CommandResult {
    exit_code: 1,
    stderr: "glass: there's no suggestion 2, since reply found 1\n",
  }
}

test "--take refuses when nothing chimes" with scenarios {
  expect run_reply("in: Bye. /", "suds", "--take 1") == CommandResult {
    exit_code: 1,
    stderr: "glass: there's no suggestion 1, since reply found 0\n",
  }
}

// The four numbers in a suggestion's heading, after its own.
fn figures(heading: Str) -> List<Int> {
  heading.words().filter_map(word => word.trim_chars(ascii_set(",.")).to_int())[1..]
}

test "play scores a rally as reply said it would" with scenarios {
  options = each("", "--mirrors")
  with_tool(() => {
    var script = "in: Hello.\n", inside = 0, outside = 0, chimes = 0, mirrors = 0
    for round in 1..=3 {
      listing = run_command("reply - {options}", input: script).stdout.lines()
      [wins, gives, new_chimes, new_mirrors] =
        figures(listing[0]) else panic("there's a suggestion")
      inside += if round % 2 == 0 { wins } else { gives }
      outside += if round % 2 == 0 { gives } else { wins }
      chimes += new_chimes
      mirrors += new_mirrors

      script = run_command("reply - {options} --take 1", input: script).stdout
      chart = run_command("play -", input: script).stdout
      expect chart.contains("\n{chimes} chimes. Inside {inside}, outside {outside}. ")
      expect chart.lines().filter(row => row.starts_with("chimes")).sum(row => row.count("2"))
        == mirrors
    }
  })
}

// Bad scripts and options.

test "reply refuses an earlier slash that nobody answers" with scenarios {
  outcome = run_reply("in: /um\nin: /mud\n", "suds\n")
  expect outcome == CommandResult {
    exit_code: 1,
    stderr: "glass: talk.glass:1:5: nobody cuts in at this /, since the next line isn't the partner's\n",
  }
}

test "reply refuses a script as play does" (bytes: List<u8>) with scenarios {
  script = concat([each("", "in: hi\nout: "), bytes])
  with_tool(() => {
    played = run_command("play -", input: script)
    if played.exit_code != 0 and not script.has('/') {
      expect run_command("reply -", input: script) == played
    }
  })
}

test "reply exits with 2 for a wrong option or a file that can't be read" with scenarios {
  arguments = each("", "absent", "good --words absent", "good -o take", "good --top")
  count = each("0", "-1", "1.5", "two")
  with_tool(() => {
    expect run_command("reply {arguments}") is CommandResult { exit_code: 2, stdout: "", .. }
    expect run_command("reply good {each("--top", "--take")} {count}")
      is CommandResult { exit_code: 2, stdout: "", .. }
  })
}
