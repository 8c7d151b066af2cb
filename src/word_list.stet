// Reads the words and phrases that replies are made from.
import ./notation

pub const built_in: [u8] = embed "sweet_talk.txt"

// `skipped` has the line numbers of the entries that can't be used, counted from 1.
pub data WordList { entries: List<Text> = [], skipped: List<Size> = [] }

pub fn read(bytes: [u8]) -> WordList {
  // A byte that isn't UTF-8 becomes a character that has no sign, so only its own entry is lost.
  source = bytes.utf8_lossy()
  var list = WordList {}
  for index, row in notation.rows_of(source) {
    entry = row.trim()
    match notation.kind_of(row) {
      // An unusual line break could hide an entry in a comment, so that comment is reported.
      :ignored if notation.line_break_after(row, '#') is not none => list.skipped.push(index + 1)
      :ignored => {}
      // A list has no labels, so a row such as `in: a` is an entry like any other.
      _ if is_usable(entry) => list.entries.push(entry)
      else => list.skipped.push(index + 1)
    }
  }

  list
}

// A reply is the script's last line, so nobody could cut in at its /.
fn is_usable(entry: Str) -> Bool { not entry.has('/') and notation.signs_of(entry) is not none }
