// The command line. Only this module reads or writes anything.
part saving

import cli
import file_changes { Writer, save_by_writer }
import file_details
import io
import system
import ./card
import ./chart
import ./crib
import ./duet
import ./notation
import ./reply
import ./semaphore { Letter }
import ./sound
import ./timing
import ./word_list

// Turns two window cleaners' semaphore banter into a duet.
type Command =
  | play(script: cli.FileOrDash, Play)  // print a script's chart and points
  | mirror(words: List<Text>)  // list the letters that meet these words, or the whole alphabet
  | reply(script: cli.FileOrDash, Reply)  // suggest replies to a script's last line

data Play {
  out: cli.File?,  // also save duet.wav and score.svg in this folder
}

data Reply {
  // try these words and phrases, one on each line, and not the built-in ones
  words: cli.FileOrDash?,
  top: Count = 10,  // how many suggestions to print
  chosen: Count?,   // print the whole script with this suggestion in it instead
  mirrors: Bool,    // rank by mirrors first, and then by points
}

type Count = Int where it >= 1

Command is cli.Cli
Play is cli.Cli { out as "-o --out FOLDER" }

Reply is cli.Cli {
  words as "--words FILE", top as "--top N", chosen as "--take N"
}

// Each case holds the message for the user.
type Failure = mistake(Text) | wrong_option(Text) | cannot_read(Text) | cannot_write(Text)

// This leads to the script's file after `play - < FILE`.
const standard_input: Path = "/dev/stdin"

// Only `save` changes any file, and only `play` calls it.
claim never uses files except [files.read, save]
claim never uses save except [play]

fn print(text: Str) {
  io.with_stdout(add => add(text)) catch e {
    fail Failure.cannot_write("the output is incomplete: {e.text()}")
  }
}

fn read_file(file: cli.FileOrDash) -> List<u8> {
  io.reader_or_stdin(file.path()).read_all() catch e { fail Failure.cannot_read("{e}") }
}

// Refuses a script that isn't UTF-8, or that `parse` finds a mistake in, and gives the place.
fn read_script<T: Owned>(file: cli.FileOrDash, parse: fn(Str) -> T fails notation.Mistake) -> T {
  bytes = read_file(file)
  parse(notation.decode(bytes)) catch mistake {
    fail Failure.mistake("{file.text()}:{mistake.line}:{mistake.column}: {mistake.problem.message}")
  }
}

fn play(file: cli.FileOrDash, out: cli.File?) {
  // Nothing is saved until the script has been accepted, and `save` is told which file it was.
  claim before save(_, _, _, script_path) {
    notation.parse returned _ and script_path == (file.path() else standard_input)
  }

  script = read_script(file, notation.parse)
  panels = duet.cut_into_panels(timing.schedule(script))
  if out is some(folder) {
    script_path = file.path() else standard_input
    save(script, panels, folder, script_path) catch io.Error(e) { fail Failure.cannot_write("{e}") }
  }

  print(chart.draw(panels))
}

fn mirror(words: [Text]) {
  var letters = List<Letter>()
  for char in words.join(" ").chars {
    if char.is_space() { continue }
    letters.push(
      Letter.from_char(char) else fail Failure.mistake("'{char}' isn't a letter from A to Z")
    )
  }

  print(crib.sheet(if words.is_empty() { Letter.all } else { letters }))
}

fn suggest(file: cli.FileOrDash, options: Reply) {
  claim never uses files except [files.read]

  if file.path() is none and options.words is some(words) and words.path() is none {
    fail Failure.wrong_option("the script and --words can't both be standard input")
  }

  draft = read_script(file, notation.parse_draft)
  entries = read_entries(options.words)
  suggestions = reply.suggest(draft, entries, if options.mirrors { :mirrors } else { :points })
  if options.chosen is some(number) {
    taken = suggestions.get(number - 1) else fail Failure.mistake(
      "there's no suggestion {number}, since reply found {suggestions.size}"
    )
    print(draft.with_reply(taken.opening, taken.words))
  } else {
    print(reply.listing(draft, suggestions.first_items(options.top)))
  }
}

fn read_entries(words: cli.FileOrDash?) -> List<Text> {
  file = words else return word_list.read(word_list.built_in).entries
  list = word_list.read(read_file(file))
  if list.skipped.first() is some(first) {
    count = list.skipped.size.with_noun("entry", "entries")
    message = "skipped {count} with a / or a mistake, the first at {file.text()}:{first}"
    Log.line("glass: {system.unquoted_line(message)}")
  }

  if list.entries.is_empty() {
    fail Failure.mistake("{file.text()}: there's no usable entry")
  }

  list.entries
}

fn run(command: Command) {
  match command {
    :play(script, options) => play(script, options.out)
    :mirror(words) => mirror(words)
    :reply(script, options) => suggest(script, options)
  }
}

fn report(exit_code: u8, message: Str) -> u8 {
  io.report(exit_code, "glass: {system.unquoted_line(message)}")
}

fn main() -> u8 {
  command = cli.read<Command>("glass") catch e { return cli.report(e) }
  run(command) catch failure {
    return match failure {
      :mistake(message) => report(1, message)
      :wrong_option(message) | :cannot_read(message) => report(2, message)
      :cannot_write(message) => report(3, message)
    }
  }

  0
}
