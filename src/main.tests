// Runs the real main on a simulated machine. The tests in scenes/ share these helpers, and have a
// file for each subject.
import io
import server/scenarios { start_command }

pub const good_script = "in: /um\nout: us\n"
pub const slow_mud = "title: Slow Mud\ntempo: 70\nin:  /Mud~.\nout: Suds~!\n"

// The machine starts with two scripts, in the files `good` and `bad`.
pub fn with_tool(scene: fn()) {
  files = [("good", good_script), ("bad", "in: hi\nout: at 8\n")]
  scenarios.run(main, autostart: false, files: files.map(x => (x.0, x.1.bytes)), scene)
}

// Unlike `scenarios.read_file_bytes`, this follows links.
pub fn contents(path: Path) -> List<u8>? {
  real_path = try scenarios.main_host().edit_disk(disk => {
    with Fs, Disk, FileInfo, FileControl = edit disk {
      some(io.real_path(path)) catch e {
        if e.reason is not :missing { panic("only a missing file can't be found") }
        none
      }
    }
  })

  scenarios.read_file_bytes(real_path.trim_prefix("/here/"))
}

// The duet and the score.
pub fn saved_in(folder: Path) -> (List<u8>?, List<u8>?) {
  (contents("{folder}/duet.wav"), contents("{folder}/score.svg"))
}

test "a reader that goes away ends the tool with 141" with scenarios {
  with_tool(() => {
    process = start_command("mirror")
    process.close_output()
    expect process.wait_for_exit(1m) == 141
  })
}
