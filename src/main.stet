// The command line. Only this module reads or writes anything.
import cli
import io
import system
import ./crib
import ./semaphore { Letter }

// Turns two window cleaners' semaphore banter into a duet.
type Command =
  | mirror(words: List<Text>)  // list the letters that meet these words, or the whole alphabet

Command is cli.Cli

// Each case holds the message for the user.
type Failure = mistake(Text) | cannot_write(Text)

fn print(text: Str) {
  io.with_stdout(add => add(text)) catch e {
    fail Failure.cannot_write("the output is incomplete: {e.text()}")
  }
}

fn mirror(words: [Text]) {
  var letters = List<Letter>()
  for char in words.join(" ").chars {
    if char.is_space() { continue }
    letters.push(
      Letter.from_char(char) else fail Failure.mistake("'{char}' isn't a letter from A to Z")
    )
  }

  print(crib.sheet(if words.is_empty() { Letter.all } else { letters }))
}

fn report(exit_code: u8, message: Str) -> u8 {
  io.report(exit_code, "glass: {system.unquoted_line(message)}")
}

fn main() -> u8 {
  command = cli.read<Command>("glass") catch e { return cli.report(e) }
  match command {
    :mirror(words) => mirror(words)
  } catch failure {
    return match failure {
      :mistake(message) => report(1, message)
      :cannot_write(message) => report(3, message)
    }
  }

  0
}
