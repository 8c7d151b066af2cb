// What `play -o` saves, and what it leaves when it's refused, fails or has company.
import codec
import sha256
import server/scenarios { CommandResult, run_command }
import ../main { good_script, saved_in, slow_mud, with_tool }

test "play saves the duet and the score in the folder that it's given" with scenarios {
  with_tool(() => {
    expect run_command("play good -o new/take") == run_command("play good")
    expect scenarios.read_file_bytes("new/take/duet.wav")?.size == 44 + 5 * 9450 * 4
    expect scenarios.read_file("new/take/score.svg")?.ends_with("</svg>\n") == true
  })
}

test "the folder can be spelled in any way" with scenarios {
  with_tool(() => {
    expect run_command("play good -o {each("take/", "take/.", "./take/./")}").exit_code == 0
    expect saved_in("take") is (some(_), some(_))
  })
}

fn digest_of(name: Str) -> Text {
  codec.hex(sha256.sha256(scenarios.read_file_bytes(name) else panic("the file was saved")))
}

// Any change to the saved sound or picture shows up here, so only replace a digest on purpose.
test "at the usual tempo, the sound and the picture keep every byte" with scenarios {
  script = "title: Mud\nin: (Oh,) /mud~.\nout: Suds~!\n" + each("", "tempo: 140\n")
  with_tool(() => {
    expect run_command("play - -o take", input: script).exit_code == 0
    expect digest_of("take/duet.wav")
      == "46480e34acca07365e7bba74140f04ce52b4c7174ae4d233813d6415e0e541f1"
    expect digest_of("take/score.svg")
      == "5fa6a8659be3167202742ce7f07d9ad2fd985cf160b6ef0daf56a94041453385"
  })
}

test "half the tempo takes twice as long, and changes only the card's heading" with scenarios {
  with_tool(() => {
    scenarios.write_file("slow.glass", slow_mud)
    scenarios.write_file("usual.glass", slow_mud.replace("tempo: 70\n", ""))
    expect run_command("play slow.glass -o slow") == run_command("play usual.glass -o usual")
    expect scenarios.read_file_bytes("usual/duet.wav")?.size == 44 + 11 * 9450 * 4

    wav = scenarios.read_file_bytes("slow/duet.wav") else panic("the duet was saved")
    expect wav.size == 44 + 2 * 11 * 9450 * 4 and wav.le32(40) == 2 * 11 * 9450 * 4

    svg = scenarios.read_file("slow/score.svg") else panic("the score was saved")
    expect svg.contains(" 70 BEATS A MINUTE<")
    expect scenarios.read_file("usual/score.svg") == svg.replace(" 70 BEATS", " 140 BEATS")
  })
}

test "a script that's refused leaves the last duet alone" with scenarios {
  with_tool(() => {
    scenarios.write_file("take/duet.wav", "the last duet")
    expect run_command("play bad -o take").exit_code == 1
    expect run_command("play - -o take", input: "in: a{"~".repeat(56_811)}") == CommandResult {
      exit_code: 1,
      stderr: "glass: the duet is too long for a WAV file, which holds 6 hours and 45 minutes\n",
    }

    expect scenarios.read_file("take/duet.wav") == "the last duet"
  })
}

test "a duet that's only too long because it's slow isn't saved" with scenarios {
  with_tool(() => {
    script = "tempo: 40\nin: a{"~".repeat(16_231)}"
    expect run_command("play - -o take", input: script) == CommandResult {
      exit_code: 1,
      stderr: "glass: the duet is too long for a WAV file, which holds 6 hours and 45 minutes\n",
    }

    expect saved_in("take") == (none, none)
  })
}

test "the script is never overwritten" with scenarios {
  (name, other) = each(("duet.wav", "score.svg"), ("score.svg", "duet.wav"))
  with_tool(() => {
    scenarios.write_file("take/{name}", good_script)
    expect run_command("play take/{name} -o {each("take", "./take")}") == CommandResult {
      exit_code: 1,
      stderr: "glass: saving in that folder would overwrite the script\n",
    }

    expect scenarios.read_file("take/{name}") == good_script
    expect scenarios.read_file_bytes("take/{other}") is none
  })
}

test "a folder that can't be made is reported" with scenarios {
  with_tool(() => { expect run_command("play good -o bad/take").exit_code == 3 })
}

fn limit_file_size(bytes: Int) {
  scenarios.main_host().edit_disk(disk => { disk.max_file_size = bytes })
}

test "a score that can't be written doesn't leave the new duet beside the old one" with scenarios {
  with_tool(() => {
    expect run_command("play - -o take", input: "in: (a)").exit_code == 0
    before = saved_in("take")

    // The duet fits, but not a score with this title.
    limit_file_size(40_000)
    script = "title: {"x".repeat(40_000)}\nout: (b)"
    expect run_command("play - -o take", input: script).exit_code == 3
    expect saved_in("take") == before
  })
}

test "a run that can't write all of the sound leaves the old pair" with scenarios {
  with_tool(() => {
    expect run_command("play - -o take", input: "in: (a)").exit_code == 0
    before = saved_in("take")
    limit_file_size(44 + 5 * 9450 * 4 - each(1, 1000, 100_000))
    expect run_command("play good -o take")
      == CommandResult { exit_code: 3, stderr: "glass: \"take/duet.wav\": it's too large\n" }
    expect saved_in("take") == before
  })
}

test "whatever fails, each file is whole, and a score is beside its own duet" with scenarios {
  with_tool(() => {
    expect run_command("play - -o take", input: "in: (a)").exit_code == 0
    expect run_command("play - -o expected", input: "out: (b)").exit_code == 0
    (before, after) = (saved_in("take"), saved_in("expected"))

    outcome = simulate(() => run_command("play - -o take", input: "out: (b)"))

    left = saved_in("take")
    unfinished = [before, (before.0, none), (after.0, none)]
    expect left == after or (outcome.exit_code != 0 and unfinished.has(left))
  })
}

test "two runs that save in one folder leave the duet and the score of one script" with scenarios {
  with_tool(() => {
    scenarios.check_concurrent(
      "play - -o take",
      "play - -o take",
      first_input: "in: (a)",
      second_input: "out: (b)",
    )
  })
}
