// What a script means, as README.md describes it. The reader is proved against these definitions,
// which look at the written characters and share none of its state.
part of notation

spec fn is_letter(char: Char) -> Bool { char is 'a'..='z' | 'A'..='Z' }

spec fn is_gap(char: Char) -> Bool { char is ' ' | '\t' }

// A is 0, in either case.
spec fn place_in_alphabet(char: Char) -> Int {
  Int(char) - if char is 'a'..='z' { Int(Char('a')) } else { Int(Char('A')) }
}

spec fn letters_in(words: [Char]) -> [Char] { words.filter(char => is_letter(char)) }

// Whether a ( is still open after these characters.
spec fn is_hurried(words: [Char]) -> Bool { words.count_of('(') > words.count_of(')') }

// Whether there's been a letter since the last gap.
spec fn ends_in_word(words: [Char]) -> Bool {
  last = words.last() else return false
  is_letter(last) or (not is_gap(last) and ends_in_word(words[..words.size - 1]))
}

// Whether a ~ has held a pause since the last letter.
spec fn ends_in_held_pause(words: [Char]) -> Bool {
  last = words.last() else return false
  before = words[..words.size - 1]
  not is_letter(last) and ((last == '~' and not ends_in_word(before)) or ends_in_held_pause(before))
}

// The ticks that whatever comes next is worth: a beat, or half a beat in brackets.
spec fn worth_after(words: [Char]) -> Int {
  if is_hurried(words) { 1 } else { 2 }
}

// How long a letter lasts, counting the letters from 0. It counts itself, and each ~ behind it.
spec fn marked_length(words: [Char], number: Int) -> Int {
  claim if number >= letters_in(words).size { result == 0 }

  last = words.last() else return 0
  before = words[..words.size - 1]
  counts = (is_letter(last) or (last == '~' and ends_in_word(before)))
    and letters_in(words).size == number + 1
  marked_length(before, number) + if counts { worth_after(before) } else { 0 }
}

// The rest before a letter. It counts the gap that ends a word, and each ~ outside a word.
spec fn marked_pause(words: [Char], number: Int) -> Int {
  claim if number > letters_in(words).size { result == 0 }

  last = words.last() else return 0
  before = words[..words.size - 1]
  counts = (if ends_in_word(before) { is_gap(last) } else { last == '~' })
    and letters_in(words).size == number
  marked_pause(before, number) + if counts { worth_after(before) } else { 0 }
}

// Whether there's been a / since the last letter or ~.
spec fn ends_in_cut(words: [Char]) -> Bool {
  last = words.last() else return false
  last == '/' or (not is_letter(last) and last != '~' and ends_in_cut(words[..words.size - 1]))
}

spec data MarkedCue { sign: Int, offset: Int }

// A / cues the next letter, unless a ~ that holds a letter comes first. Then it cues that ~.
spec fn marked_cue(words: [Char]) -> MarkedCue? {
  last = words.last() else return none
  before = words[..words.size - 1]
  letters = letters_in(before).size
  if last == '/' {
    MarkedCue { sign: letters, offset: 0 }
  } else if last == '~' and ends_in_word(before) and ends_in_cut(before) {
    MarkedCue { sign: letters - 1, offset: marked_length(before, letters - 1) }
  } else {
    marked_cue(before)
  }
}

// The signs are the written letters, in order, with their marked lengths and pauses, and each knows
// its place in the caption's text.
spec fn are_signs_for(signs: [Sign], text: [Char], words: [Char]) -> Bool {
  signs.size == letters_in(words).size and every number, sign in signs {
    Int(sign.letter) == place_in_alphabet(letters_in(words)[number])
      and sign.length == marked_length(words, number)
      and sign.pause == marked_pause(words, number)
      and text.get(sign.position) == letters_in(words)[number]
  }
}

spec fn says(line: Line, words: [Char]) -> Bool {
  opaque
  are_signs_for(line.signs, line.text, words)
    and line.cue.sign == (marked_cue(words)?.sign else (line.signs.size - 1))
    and line.cue.offset == (marked_cue(words)?.offset else 0)
}

// Wherever a / is put, its line has the same letters, lengths and pauses as without it.
pub proof fn a_cut_changes_no_sign(before: [Char], after: [Char], number: Int) {
  spec cut = before + ['/'] + after
  spec plain = before + after
  claim letters_in(cut) == letters_in(plain) and ends_in_word(cut) == ends_in_word(plain)
  claim marked_length(cut, number) == marked_length(plain, number)
  claim marked_pause(cut, number) == marked_pause(plain, number)

  if not after.is_empty() {
    a_cut_changes_no_sign(before, after[..after.size - 1], number)
  }
}

spec fn may_follow(before: [Char], char: Char) -> Bool {
  match char {
    '(' => not is_hurried(before)
    ')' => is_hurried(before)
    '/' => marked_cue(before) is none
    else => char == '~' or is_letter(char) or is_gap(char) or is_punctuation(char)
  }
}

spec fn is_well_written(words: [Char]) -> Bool {
  opaque
  (every at, char in words { may_follow(words[..at], char) })
    and letters_in(words).size > 0
    and not is_hurried(words)
    and not ends_in_held_pause(words)
}

spec fn is_skipped(row: Str) -> Bool { row.is_blank() or row.trim().starts_with("#") }

spec fn has_label(row: Str, label: Str) -> Bool {
  not is_skipped(row) and row.cut(':') is (before, some(_)) and before.trim().lower_ascii() == label
}

spec fn is_spoken(row: Str) -> Bool { has_label(row, "in") or has_label(row, "out") }

spec fn spoken_in(rows: [Str]) -> [Str] { rows.filter(row => is_spoken(row)) }

spec fn speaker_of(row: Str) -> Side {
  if has_label(row, "in") { :inside } else { :outside }
}

spec fn words_of(row: Str) -> [Char] { chars_after(row, ':') }

// This is ordinary code, since only that can make a list of characters. It's for these rules alone.
// If the program called it too, a slip here would change the code and its rule alike.
fn chars_after(row: Str, mark: Ascii) -> List<Char> { (row.cut(mark).1 else "").char_list() }

spec fn are_lines_for(lines: [Line], spoken: [Str]) -> Bool {
  lines.size == spoken.size and every number, line in lines {
    line.side == speaker_of(spoken[number]) and says(line, words_of(spoken[number]))
  }
}

spec fn has_cut(row: Str) -> Bool { marked_cue(words_of(row)) is not none }

spec fn tempo_digits(words: Str) -> [u8] { words.trim_chars(ascii_set(" \t")).bytes }

spec fn is_a_tempo(words: Str) -> Bool {
  opaque
  (every digit in tempo_digits(words) { '0' <= digit <= '9' }) and 40 <= written_tempo(words) <= 300
}

spec fn written_tempo(words: Str) -> Int { value_of_digits(tempo_digits(words), 10) }

// The tempo is the one that's written, on whichever row, or else 140.
spec fn is_tempo_for(tempo: Int, rows: [Str]) -> Bool {
  (every row in rows {
    if has_label(row, "tempo") { tempo == written_tempo(row.cut(':').1 else "") }
  }) and (rows.count(row => has_label(row, "tempo")) > 0 or tempo == 140)
}

// Wherever a tempo is put, the spoken lines are the same as without it.
pub proof fn a_tempo_changes_no_line(before: [Str], row: Str, after: [Str]) {
  require has_label(row, "tempo")
  claim spoken_in(before + [row] + after) == spoken_in(before + after)
}

// Whether an editor might show a new line somewhere after the row's first `mark`.
spec fn breaks_after(row: Str, mark: Ascii) -> Bool {
  any char in chars_after(row, mark) {
    char is '\u{b}' | '\u{c}' | '\u{85}' | '\u{2028}' | '\u{2029}'
  }
}

// These rows could be the start of a script.
spec fn begins_well(rows: [Str]) -> Bool {
  spoken = spoken_in(rows)
  (every row in rows {
    (is_skipped(row) and not breaks_after(row, '#'))
      or (has_label(row, "title") and not breaks_after(row, ':'))
      or (has_label(row, "tempo") and is_a_tempo(row.cut(':').1 else ""))
      or (is_spoken(row) and is_well_written(words_of(row)))
  })
    and rows.count(row => has_label(row, "title")) <= 1
    and rows.count(row => has_label(row, "tempo")) <= 1
    and every next in 1..spoken.size {
      not has_cut(spoken[next - 1]) or speaker_of(spoken[next]) != speaker_of(spoken[next - 1])
    }
}

spec fn is_a_draft(rows: [Str]) -> Bool { begins_well(rows) and spoken_in(rows).size > 0 }

spec fn is_a_script(rows: [Str]) -> Bool {
  begins_well(rows) and spoken_in(rows).last() is some(last) and not has_cut(last)
}

// So the reader can stop at the first mistake.
proof fn no_later_row_mends_a_mistake(rows: [Str], count: Int) {
  require 0 <= count <= rows.size
  claim if begins_well(rows) { begins_well(rows[..count]) }

  prove spoken_in(rows[..count]).is_prefix_of(spoken_in(rows))
}
