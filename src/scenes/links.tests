// Saving to outputs that are links. test/links.py tries linked scripts and folders on a real disk.
import file_details
import system
import server/scenarios { CommandResult, run_command }
import ../main { contents, saved_in, with_tool }

fn make_link(target: Path, at: Path) {
  scenarios.main_host().edit_disk(disk => {
    with Fs, Disk, FileInfo, FileControl = edit disk {
      file_details.make_symlink(target, at) catch _ { panic("the name is free") }
    }
  })
}

test "a score that's a link is saved where it leads" with scenarios {
  with_tool(() => {
    scenarios.write_file("take/cards/{each("today", "other")}", "an old score")
    make_link("cards/today", at: "take/score.svg")
    expect run_command("play good -o take") == run_command("play good -o expected")
    expect contents("take/score.svg") == scenarios.read_file_bytes("expected/score.svg")
    expect contents("take/cards/today") == contents("expected/score.svg")
  })
}

test "a linked output is saved in a folder whose name ends in a dot" with scenarios {
  name = each("score.svg", "duet.wav")
  with_tool(() => {
    scenarios.write_file("m/notes", "")
    make_link("card.svg", at: system.any_path("m/{name}"))
    expect run_command("play - -o {each("m/.", "m/./.")}", input: "in: hi\n")
      == run_command("play - -o expected", input: "in: hi\n")
    expect saved_in("m") == saved_in("expected")
    expect contents("m/card.svg") == scenarios.read_file_bytes("expected/{name}")
  })
}

test "a score that's a link to the duet is refused" with scenarios {
  with_tool(() => {
    scenarios.write_file("take/duet.wav", "the last duet")
    make_link("duet.wav", at: "take/score.svg")
    expect run_command("play good -o take") == CommandResult {
      exit_code: 3,
      stderr: "glass: duet.wav and score.svg lead to the same file. Remove the link\n",
    }

    expect scenarios.read_file("take/duet.wav") == "the last duet"
  })
}

test "a link by another spelling is refused on a disk that ignores case" with scenarios {
  with_tool(() => {
    scenarios.main_host().edit_disk(disk => { disk.ignores_case = true })
    scenarios.write_file("take/{each("duet.wav", "notes")}", "")
    make_link("DUET.WAV", at: "take/score.svg")
    before = saved_in("take")
    expect run_command("play good -o take").exit_code == 3
    expect saved_in("take") == before
  })
}

test "wherever links lead, both files are right or the run is refused" with scenarios {
  // Each output is a link to one of these, unless that's its own name.
  duet_at = each("duet.wav", "score.svg", "spare", "old/spare")
  score_at = each("duet.wav", "score.svg", "spare", "old/spare")
  is_loop = duet_at == "score.svg" and score_at == "duet.wav"
  is_shared = duet_at == score_at or duet_at == "score.svg" or score_at == "duet.wav"
  has_files = each(false, true)
  with_tool(() => {
    scenarios.write_file("take/old/notes", "")
    if has_files {
      for name in ["spare", "old/spare"] { scenarios.write_file("take/{name}", name) }
    }

    for (name, target) in [("duet.wav", duet_at), ("score.svg", score_at)] {
      if target != name {
        spelling = each("", "old/../") + target
        make_link(system.any_path(spelling), at: system.any_path("take/{name}"))
      } else if has_files {
        scenarios.write_file("take/{name}", name)
      }
    }

    before = if is_loop { none } else { some(saved_in("take")) }
    expect run_command("play - -o take", input: "in: (a)").exit_code
      == if is_shared { 3 } else { 0 }
    expect run_command("play - -o expected", input: "in: (a)").exit_code == 0
    if before is some(pair) {
      expect saved_in("take") == if is_shared { pair } else { saved_in("expected") }
    }
  })
}
