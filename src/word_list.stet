// Reads the words and phrases that replies are made from.
import ./notation

pub const built_in: [u8] = embed "sweet_talk.txt"

// `skipped` has the line numbers of the entries that can't be used, counted from 1.
pub data WordList { entries: List<Text> = [], skipped: List<Size> = [] }

pub fn read(bytes: [u8]) -> WordList {
  // A byte that isn't UTF-8 becomes a character that has no sign, so only its own entry is lost.
  source = bytes.utf8_lossy()
  var list = WordList {}
  for index, row in notation.rows_of(source) {
    // A comment that could hide an entry is left to be skipped, since # has no sign.
    if notation.is_ignored(row) and notation.line_break_after(row, '#') is none { continue }
    entry = row.trim()
    if is_usable(entry) { list.entries.push(entry) } else { list.skipped.push(index + 1) }
  }

  list
}

// A reply is the script's last line, so nobody could cut in at its /.
fn is_usable(entry: Str) -> Bool { not entry.has('/') and notation.signs_of(entry) is not none }
