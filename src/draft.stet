// A script that's waiting for a reply, and the places where that reply could cut in.
part of notation

pub type Draft {
  pub readonly script: Script,
  rows: List<Text>,
  last_spoken: Size,  // The row that has the script's last line.
}

// A cue in the last line. Its / goes before the character `slash_at` of the line's row, counted
// from 0, unless it's been written already.
pub data Opening { cue: Cue, slash_at: Size? }

pub fn parse_draft(source: Str) -> Draft {
  // The rules are a script's, except that the last line may have a /.
  claim succeeds == is_a_draft(rows_of(source))
  claim if succeeds {
    are_lines_for(result.script.lines, spoken_in(rows_of(source)))
  }

  rows = rows_of(source)
  (script, _) = read_rows(rows)
  last_spoken =
    rows.find_last_where(row => kind_of(row) is :spoken(_, _)) else panic("a script has a line")
  Draft { script, rows: rows.map(row => copy row), last_spoken }
}

pub fn Draft.last_line(self) -> read Line { @script.lines[@script.lines.size - 1] }

// The last line's own /, or else every place where one could go, from left to right.
pub fn Draft.openings(self) -> List<Opening> {
  :spoken(_, words) = kind_of(@rows[@last_spoken]) else panic("that row has the last line")
  if words.text.has('/') { return [Opening { cue: @last_line().cue, slash_at: none }] }

  openings_in(words) catch _ { panic("the line has been read once already") }
}

fn openings_in(words: Words) -> List<Opening> {
  var reader = LineReader {}, openings = List<Opening>()
  for offset, char in words.text.char_list() {
    column = words.column + offset
    if reader.cue_before(char) is some(cue) { openings.push(Opening { cue, slash_at: column - 1 }) }
    reader.read(char, Place { line: 1, column })
  }

  openings
}

// What a / would cue, if the next character is a letter or a ~ that holds one.
fn LineReader.cue_before(self, next: Char) -> Cue? {
  if Letter.from_char(next) is not none { return Cue { sign: @signs.size } }
  if next == '~' and @is_in_word() { @cue_in_hold() } else { none }
}

// The last line as it was written, with the opening's / in it.
pub fn Draft.cued_row(self, opening: Opening) -> Text {
  row = @rows[@last_spoken]
  slash_at = opening.slash_at else return row
  var chars = row.char_list()
  chars.insert(slash_at, '/')
  Text.from_chars(chars)
}

// The partner's line that has these words.
pub fn Draft.reply_row(self, words: Str) -> Text {
  "{if @last_line().side == :inside { "out" } else { "in" }}: {words}"
}

pub fn Draft.with_reply(self, opening: Opening, words: Str) -> Text {
  var rows = copy @rows
  rows[@last_spoken] = @cued_row(opening)
  rows.push(@reply_row(words))
  rows.join("\n") + "\n"
}
