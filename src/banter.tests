// Scripts for tests, made from generated values, and the line breaks that they may have.
import ./duet { Panel }
import ./notation
import ./semaphore { Letter }
import ./timing

pub type Mark = plain | held | hurried | gap_before | short_pause_before
pub data Turn { is_inside: Bool, first: (Letter, Mark), rest: List<(Letter, Mark)>, cut: u8? }

// Every list of turns gives a valid script.
pub fn script_of(turns: [Turn]) -> Text {
  var source = "in: hi\n"
  for at, turn in turns {
    var words = ([turn.first] + turn.rest).map(((letter, mark)) => marked(letter, mark)).join("")
    if turn.cut is some(cut) and turns.get(at + 1)?.is_inside == (not turn.is_inside) {
      words.insert(Int(cut) % (words.size + 1), "/")
    }

    source.add("{if turn.is_inside { "in" } else { "out" }}: {words}\n")
  }

  source
}

fn marked(letter: Letter, mark: Mark) -> Text {
  match mark {
    :plain => letter.name
    :held => "{letter.name}~"
    :hurried => "({letter.name})"
    :gap_before => " {letter.name}"
    :short_pause_before => " (~){letter.name}"
  }
}

pub fn panels_of(source: Str) -> List<Panel> {
  duet.cut_into_panels(timing.schedule(notation.parse(source)))
}

// These don't end a line of a script, though some editors show them as if they did.
pub const unusual_breaks: List<Text> = ["\u{b}", "\u{c}", "\u{85}", "\u{2028}", "\u{2029}"]

// All that Unicode counts as the end of a line.
pub const line_breaks: List<Text> = ["\n", "\r\n", "\r"] + unusual_breaks
