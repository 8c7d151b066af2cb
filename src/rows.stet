// Splits a file into rows, and says what kind each one is.
part of notation

// A line ends in LF, CR LF or a lone CR.
pub fn rows_of(source: Str) -> List<Str> {
  // No line is hidden inside another, where a comment or a title would swallow it.
  claim every row in result { not row.has('\r') and not row.has('\n') }

  var rows = List<Str>()
  for line in source.trim_prefix("\u{feff}").lines() {
    // `lines` leaves no LF in a line, and the split below leaves no CR in a row.
    invariant every row in rows { not row.has('\r') and not row.has('\n') }

    for row in line.split('\r') {
      // The prover doesn't always find this one by itself.
      invariant every done in rows { not done.has('\r') and not done.has('\n') }

      rows.push(row)
    }
  }

  // A CR at the very end closes the last line, and doesn't begin another.
  if source.ends_with("\r") { _ = rows.pop() }

  rows
}

// A row is ignored if it's blank or a comment.
pub type RowKind = ignored | title(Words) | tempo(Words) | spoken(Side, Words) | unknown

// What follows a label's colon, and the column where that begins.
pub data Words { text: Str, column: Int }

pub fn kind_of(row: Str) -> RowKind {
  claim match result {
    :ignored => is_skipped(row)
    :title(_) => has_label(row, "title")
    :tempo(_) => has_label(row, "tempo")
    :spoken(side, _) => is_spoken(row) and side == speaker_of(row)
    :unknown =>
      not (is_skipped(row) or has_label(row, "title") or has_label(row, "tempo") or is_spoken(row))
  }

  if row.is_blank() or row.trim().starts_with("#") { return :ignored }

  (label, some(text)) = row.cut(':') else return :unknown
  words = Words { text, column: label.char_count() + 2 }
  match label.trim().lower_ascii() {
    "in" => :spoken(:inside, words)
    "out" => :spoken(:outside, words)
    "title" => :title(words)
    "tempo" => :tempo(words)
    else => :unknown
  }
}

// These don't end a line, though some editors show them as if they did.
fn is_unusual_break(char: Char) -> Bool {
  char is '\u{b}' | '\u{c}' | '\u{85}' | '\u{2028}' | '\u{2029}'
}

// The column of the first unusual line break after the row's first `mark`.
pub fn line_break_after(row: Str, mark: Ascii) -> Int? {
  claim (result is not none) == breaks_after(row, mark)

  (before, some(after)) = row.cut(mark) else return none
  offset = try after.char_list().find_where(is_unusual_break)
  before.char_count() + 2 + offset
}
