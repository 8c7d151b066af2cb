// Saves duet.wav and score.svg as a pair that match.
part of main

// Where the two files are saved, once any links have been followed.
data Outputs { wav: Path, svg: Path }

fn save(script: notation.Script, panels: [duet.Panel], folder: cli.File, script_path: Path) {
  // A file is only ever replaced whole or removed, and only when `may_change` allows it.
  claim never uses files except [
    files.read,
    io.make_folders,
    io.lock,
    io.remove,
    save_by_writer,
    Writer.add,
    Writer.sync,
  ]
  claim before save_by_writer(path, _, _) { may_change(path, folder, script_path) }
  claim before io.remove(path, _) { may_change(path, folder, script_path) }

  // A duet that's too long touches nothing.
  claim before io.make_folders(_, _) { sound.header returned _ }
  claim before io.lock(_, _, _) { io.make_folders returned _ }

  outputs = outputs_in(folder)
  refuse_to_overwrite(script_path, outputs)
  header = wav_header(script, panels)
  io.make_folders(folder.path())

  // Runs take turns in a folder, so that its duet and its score come from the same one.
  _lock = io.lock(folder.path())
  replace_pair(outputs, script, panels, header)
}

// The file isn't the script, the duet fits in a WAV file, and this run has had the folder's lock.
spec fn may_change(path: Path, folder: cli.File, script_path: Path) -> Bool {
  io.is_same_file(script_path, path) returned false
    and sound.header returned _
    and any io.lock(locked, _, is_shared) returned _ { locked == folder.path() and not is_shared }
}

fn outputs_in(folder: cli.File) -> Outputs {
  // These begin with the Setting, since a Path that ends in /. would mark the name after it as
  // data, and a link with such a name can't be resolved.
  Outputs {
    wav: destination("{folder.setting()}/duet.wav"),
    svg: destination("{folder.setting()}/score.svg"),
  }
}

// An output that's a link stays one, and is saved where it leads. The limits in package.stet keep
// that inside the folder.
fn destination(path: Path) -> Path {
  if io.stat_no_follow(path)?.kind == :link { file_details.resolve_link(path) } else { path }
}

fn refuse_to_overwrite(script_path: Path, outputs: Outputs) {
  if io.is_same_file(script_path, outputs.wav) or io.is_same_file(script_path, outputs.svg) {
    fail Failure.mistake("saving in that folder would overwrite the script")
  }
}

fn wav_header(script: notation.Script, panels: [duet.Panel]) -> List<u8> {
  sound.header(duet.length(panels), script.tempo) catch _ {
    fail Failure.mistake("the duet is too long for a WAV file, which holds 6 hours and 45 minutes")
  }
}

const one_file_for_both = "duet.wav and score.svg lead to the same file. Remove the link"

// Wherever a run stops in these steps, no score is left beside another script's duet.
//
//     Step                                       It leaves
//     1. Write the new score to a hidden file.   The old pair
//     2. Write the new duet to a hidden file.    The old pair
//     3. Remove the old score.                   The old duet alone
//     4. Put the new duet in its place.          The new duet alone
//     5. Put the new score in its place.         The new pair
//
// `save_by_writer` puts a file in its place as its block ends, so the duet is replaced inside the
// score's block. Each `sync` makes a failing disk show itself while the old pair is still there.
fn replace_pair(outputs: Outputs, script: notation.Script, panels: [duet.Panel], header: [u8]) {
  if io.is_same_file(outputs.wav, outputs.svg) { fail Failure.cannot_write(one_file_for_both) }

  save_by_writer(outputs.svg, picture => {
    card.draw(script, panels, bytes => picture.add(bytes))
    picture.sync()
    replace_duet(outputs, script, panels, header)
  })
}

// Steps 2 to 4.
fn replace_duet(outputs: Outputs, script: notation.Script, panels: [duet.Panel], header: [u8]) {
  save_by_writer(outputs.wav, recording => {
    recording.add(header)
    sound.play(panels, script.tempo, bytes => recording.add(bytes))
    recording.sync()
    io.remove(outputs.svg)
  })

  // Links to a file that was missing can only be compared now that the duet has made it.
  if io.is_same_file(outputs.wav, outputs.svg) {
    io.remove(outputs.wav)
    fail Failure.cannot_write(one_file_for_both)
  }
}
