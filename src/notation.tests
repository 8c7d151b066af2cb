import ./banter { Turn }

// Draws a line with a character for each tick.
fn rhythm(words: Str) -> Text {
  parse("in: {words}").lines[0].signs
    .map(sign => ".".repeat(sign.pause) + sign.letter.capital() + "-".repeat(sign.length - 1))
    .join("")
}

test "a letter takes a beat, and so does the gap between words" {
  expect rhythm("Oh hi") == "O-H-..H-I-"
  expect rhythm("  oh \t hi  ") == "O-H-..H-I-"
}

test "punctuation takes no time" { expect rhythm("“I’m — up!”") == "I-M-..U-P-" }

test "brackets hurry letters, gaps and holds" {
  expect rhythm("(oh hi) u") == "OH.HI..U-"
  expect rhythm("o(h~)i") == "O-H-I-"
}

test "a tilde holds the letter or the pause before it" {
  expect rhythm("o~~h?~") == "O-----H---"
  expect rhythm("o ~h") == "O-....H-"
  expect rhythm("o ~ h") == "O-....H-"
  expect rhythm("~oh") == "..O-H-"
  expect rhythm("(~)oh") == ".O-H-"
}

test "the cue is the letter after the slash, or else the last one" {
  expect parse("in: oh /hi\nout: u").lines[0].cue == Cue { sign: 2 }
  expect parse("in: oh/ hi\nout: u").lines[0].cue == Cue { sign: 2 }
  expect parse("in: oh hi\nout: u").lines[0].cue == Cue { sign: 3 }
  expect parse("in: oh hi /\nout: u").lines[0].cue == Cue { sign: 4 }
}

test "a script has a title, comments and two speakers" {
  script = parse("\u{feff}# A note\r\nTitle: Floor 9: Tuesday\r\n\r\n OUT : (oh,)  /hi~! \r\nin: u")
  expect script.title == "Floor 9: Tuesday"
  expect script.lines.map(line => line.side) == [:outside, :inside]
  expect script.lines[0].text == "oh, hi!".char_list()
  expect script.lines[0].signs.map(sign => sign.position) == [0, 1, 4, 5]
}

test "each mistake is refused with its place" {
  expect parse("hello") fails Mistake { line: 1, column: 1, problem: :no_speaker }
  expect parse("\nboss: oi") fails Mistake { line: 2, column: 1, problem: :no_speaker }
  expect parse("title: a\ntitle: b") fails Mistake { line: 2, column: 1, problem: :second_title }
  expect parse("in: “café”") fails Mistake { line: 1, column: 9, problem: :no_sign }
  expect parse("in: at 8") fails Mistake { line: 1, column: 8, problem: :no_sign }
  expect parse("in: ~?") fails Mistake { line: 1, column: 1, problem: :no_letters }
  expect parse("in: a ~") fails Mistake { line: 1, column: 7, problem: :pause_at_end }
  expect parse("in: ((a))") fails Mistake { line: 1, column: 6, problem: :nested_hurry }
  expect parse("in: a)") fails Mistake { line: 1, column: 6, problem: :unopened_hurry }
  expect parse("in: a(b") fails Mistake { line: 1, column: 6, problem: :unclosed_hurry }
  expect parse("in: /a/b") fails Mistake { line: 1, column: 7, problem: :second_cut }
  expect parse("in: /a") fails Mistake { line: 1, column: 5, problem: :nobody_cuts_in }
  expect parse("in: /a\nin: b") fails Mistake { line: 1, column: 5, problem: :nobody_cuts_in }
  expect parse("# nothing") fails Mistake { line: 1, column: 1, problem: :no_lines }
}

test "a tempo is any whole number from 40 to 300, and is 140 if there's none" {
  expect parse("# tempo: 70\ntitle: tempo: 70\nin: tempo: slow").tempo == 140
  for number in 0..=400 {
    source = "tempo: {number}\nin: a"
    if 40 <= number <= 300 {
      expect parse(source).tempo == number
    } else {
      expect parse(source) fails Mistake { line: 1, column: 8, problem: :bad_tempo }
    }
  }
}

test "a tempo may stand wherever a title may, and changes no line" {
  var rows: List<Text> = ["title: T", "in: /um", "out: us"]
  plain = parse(rows.join("\n"))
  rows.insert(each(0..=3), each("tempo:70", " \tTeMPO : \t70\t ", "tempo: {"0".repeat(30)}70"))
  expect parse(rows.join(each(Ending.all).text)) == Script { ..plain, tempo: 70 }
}

test "anything else after tempo: is refused where it begins" {
  numbers = ["+70", "-70", "70.0", "7e1", "0x46", "1_00", "7 0", "７０", "18446744073709551686"]
  others = ["", "slow", "70 bpm", "70 # slow", "70:", "\u{c}70", "70\u{c}", "70\u{b}", "\u{a0}70"]
  for words in each(numbers, others) {
    expect parse("in: a\n Tempo: \t{words}") fails Mistake {
      line: 2,
      column: 10,
      problem: :bad_tempo,
    }
  }

  expect parse("tempo:\nin: a") fails Mistake { line: 1, column: 7, problem: :bad_tempo }
}

test "a second tempo is refused, whatever the two say" {
  source = "tempo: {each(70, 140)}\nin: a\ntempo: {each("70", "140", "slow")}"
  expect parse(source) fails Mistake { line: 3, column: 1, problem: :second_tempo }
}

table Piece | text: Str {
  lower     | "a"
  upper     | "Z"
  space     | " "
  dash      | "—"
  hold      | "~"
  hurried   | "(m~ u)"
  open      | "("
  close     | ")"
  cut       | "/"
}

test "a line that's accepted has just the letters that were written" (pieces: List<Piece>) {
  words = pieces.map(piece => piece.text).join("")
  line = (parse("in:{words}\nout: u") catch _ { return }).lines[0]
  written = words.char_list().filter(char => char is 'a'..='z' | 'A'..='Z')
  expect line.signs.map(sign => line.text[sign.position]) == written
  expect line.signs.map(sign => sign.letter.capital())
    == written.map(char => "{char}".upper_ascii())
}

test "any text is read or refused" (before: Text, after: Text) {
  _ = parse("{before}\nin: {after}") catch mistake {
    expect mistake.line >= 1 and mistake.column >= 1
  }
}

test "a stray character is refused at its own place" (turns: List<Turn>, row: u8, place: u8) {
  source = "# Größe\r\n\nOUT: “Oh—”\n{banter.script_of(turns)}"
  var rows = source.split('\n').map(each => each.char_list())
  line = 2 + Int(row) % (turns.size + 2)
  edit chars = rows[line]
  first = (chars.find(':') else panic("the row has a speaker")) + 1
  column = first + Int(place) % (chars.size - first + 1)
  chars.insert(column, 'é')
  mistake = Mistake { line: line + 1, column: column + 1, problem: :no_sign }
  expect parse(rows.map(each => Text.from_chars(each)).join("\n")) fails found and found == mistake
}

table Ending | text: Str {
  lf         | "\n"
  cr_lf      | "\r\n"
  cr         | "\r"
}

table Row | text: Str {
  blank   | ""
  comment | "# in: no"
  inside  | "in: um"
  outside | "out: us"
}

test "however lines end, each is read and counted once" (rows: List<(Row, Ending)>, first: Ending) {
  var source = "title: T{first.text}", spoken = List<Text>()
  for (row, ending) in rows {
    // The space keeps a blank line's LF from joining the CR before it.
    if source.ends_with("\r") and row == :blank and ending == :lf { source.add(" ") }
    source.add(row.text + ending.text)
    if row is :inside | :outside { spoken.push(row.name) }
  }

  script = parse("{source}in: a{each("", "\n", "\r\n", "\r")}")
  expect script.title == "T"
  expect script.lines.map(line => copy line.side.name) == spoken + ["inside"]

  line = rows.size + 2
  expect parse("{source}in: 8") fails found
    and found == Mistake { line, column: 5, problem: :no_sign }
  expect decode(concat([source, [u8(0xff)]])) fails found
    and found == Mistake { line, column: 1, problem: :not_utf8 }
}

test "each line that an editor could show is signalled, or the script is refused" {
  shown = ["", "#", " # so: é", "title:", "Title: #1 é", "tempo: 70", "in: um", "out: us"]
  for first in shown {
    for second in shown {
      rows = [first, second, "out: oh", "in: hi"]
      spoken = rows.filter(row => row.starts_with("in:") or row.starts_with("out:"))
      for one in banter.line_breaks {
        for other in banter.line_breaks {
          script = parse("{rows[0]}{one}{rows[1]}{other}{rows[2]}\n{rows[3]}") catch _ { continue }
          expect script.lines == parse(spoken.join("\n")).lines
        }
      }
    }
  }
}

test "the first unusual line break in a comment or a title is refused at its own place" {
  before = each("#", "\u{c} # é: #", "title:", "\u{c}Title\u{c}: é: #")
  source = "\u{c}\u{2028}\n{before}{each(banter.unusual_breaks)}{each("", "in: a\u{c}")}\nin: hi"
  expect parse(source) fails found
    and found == Mistake { line: 2, column: before.char_count() + 1, problem: :line_break }
}

test "the punctuation is what NOTES.md lists, and the letters are A to Z" {
  chars = List.filled_by(0x2200, code => Char.of(u32(code)) else panic("it's below the surrogates"))
  expect Text.from_chars(chars.filter(is_punctuation)) == "!\"',-.:;?–—‘’“”…"
  expect chars.filter_map(char => Letter.from_char(char)) == Letter.all[..] + Letter.all
}

fn cued_rows(source: Str) -> List<Text> {
  draft = parse_draft(source)
  draft.openings().map(opening => draft.cued_row(opening))
}

test "a reply can cut in before each letter, and each tilde that holds one" {
  expect cued_rows("out: hi\n In : ~“O!~ ~(h~)” \n# in: no\ntitle: in") == [
    " In : ~“/O!~ ~(h~)” ",
    " In : ~“O!/~ ~(h~)” ",
    " In : ~“O!~ ~(/h~)” ",
    " In : ~“O!~ ~(h/~)” ",
  ]
}

test "a slash that's written is the only opening" {
  row = each("in: oh/ hi", "in: bye /", "out: u~/~")
  expect cued_rows(row) == [row]
}

test "only the last line of a draft may be waiting for its partner" {
  expect parse_draft("in: /um\nin: /mud") fails Mistake {
    line: 1,
    column: 5,
    problem: :nobody_cuts_in,
  }

  expect parse_draft("in: /a/b") fails Mistake { line: 1, column: 7, problem: :second_cut }
  expect parse_draft("title: a") fails Mistake { line: 1, column: 1, problem: :no_lines }
}

test "each opening has the cue that its slash gives" (turns: List<Turn>) {
  draft = parse_draft(banter.script_of(turns))
  for opening in draft.openings() {
    lines = parse(draft.with_reply(opening, "us")).lines
    expect lines[lines.size - 2].cue == opening.cue
    expect lines[lines.size - 2].signs == draft.last_line().signs
    expect lines[lines.size - 1].side == draft.last_line().side.other()
  }
}

test "a reply leaves every line as written, and ends each in LF" (ending: Ending) {
  rows = ["title:  T ", "", " OUT: um ", "  # in: no", ""]
  draft = parse_draft(each("", "\u{feff}") + rows.map(row => row + ending.text).join(""))
  expect draft.with_reply(draft.openings()[1], "us")
    == "title:  T \n\n OUT: u/m \n  # in: no\n\nin: us\n"
}
