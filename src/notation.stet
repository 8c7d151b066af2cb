// Reads a script. README.md describes the notation.
part draft, meaning, rows

import ./glass { Side }
import ./semaphore { Letter }

// Time is counted in ticks, which are half beats.
pub const ticks_per_beat = 2

// In beats a minute.
pub type Tempo = Int where 40 <= it <= 300
const usual_tempo = 140

pub data Script { title: Text?, tempo: Tempo, lines: List<Line> }

pub data Line {
  side: Side,
  text: List<Char>,  // The words and their punctuation, without the marks.
  signs: List<Sign>,
  cue: Cue,
} where signs.size > 0

// The moment that a reply comes in behind, which is `offset` ticks into one of the line's signs. If
// that sign is past the last one, the reply waits.
pub data Cue { sign: Size, offset: Size = 0 }

pub data Sign {
  letter: Letter,
  pause: Size,  // Ticks of rest before it.
  length: Length,
  position: Size,  // Where it is in the line's text.
}

type Length = Size where it > 0

pub table Problem | message: Str {
  not_utf8        | "the script isn't UTF-8 text"
  no_speaker      | "a line has to begin with in:, out:, title:, tempo: or #"
  line_break      | "this unusual line break could hide a line in a comment or a title. Use an ordinary one"
  second_title    | "the script already has a title"
  second_tempo    | "the script already has a tempo"
  bad_tempo       | "the tempo has to be a whole number from 40 to 300, in digits alone"
  no_sign         | "there's no sign for this character. Use the letters A to Z, and spell numbers out"
  no_letters      | "this line has no letters to signal"
  pause_at_end    | "this pause needs a letter after it. To hold a letter, put ~ right behind it"
  nested_hurry    | "the last ( is still open"
  unopened_hurry  | "this ) has no ("
  unclosed_hurry  | "this ( is never closed"
  second_cut      | "a line can only have one /"
  nobody_cuts_in  | "nobody cuts in at this /, since the next line isn't the partner's"
  no_lines        | "the script has no lines for in: or out:"
}

// Both numbers start at 1, and the column counts characters.
pub data Mistake { line: Int, column: Int, problem: Problem }

data Place { line: Int, column: Int }

fn Place.mistake(self, problem: Problem) -> Mistake {
  Mistake { line: @line, column: @column, problem }
}

// Refuses a script at its first byte that isn't UTF-8.
pub fn decode(bytes: [u8]) -> Str {
  if bytes.utf8() is some(source) { return source }

  var stray = 0
  while bytes.decode_char(stray) is some((_, size)) { stray += size }

  // The stray byte becomes this text's last character.
  so_far = bytes[..=stray].utf8_lossy()
  rows = rows_of(so_far)
  fail Mistake { line: rows.size, column: rows[rows.size - 1].char_count(), problem: :not_utf8 }
}

pub fn parse(source: Str) -> Script {
  // A script is refused just when it breaks a rule, and otherwise its lines and its tempo are those
  // written.
  claim succeeds == is_a_script(rows_of(source))
  claim if succeeds { are_lines_for(result.lines, spoken_in(rows_of(source))) }
  claim if succeeds { is_tempo_for(result.tempo, rows_of(source)) }

  (script, open_cut) = read_rows(rows_of(source))
  if open_cut is some(cut) { fail cut.mistake(:nobody_cuts_in) }

  script
}

// Also returns where the last line's / is, since nobody has cut in there yet.
fn read_rows(rows: [Str]) -> (Script, Place?) {
  claim succeeds == is_a_draft(rows)
  claim if succeeds { are_lines_for(result.0.lines, spoken_in(rows)) }
  claim if succeeds { is_tempo_for(result.0.tempo, rows) }
  claim if succeeds {
    (result.1 is not none) == (spoken_in(rows).last() is some(last) and has_cut(last))
  }

  var script = Script { title: none, tempo: usual_tempo, lines: [] }
  var open_cut: Place? = none, has_tempo = false
  for index, row in rows {
    invariant are_lines_for(script.lines, spoken_in(rows[..index]))
    invariant begins_well(rows[..index])
    invariant rows[..index].count(each => has_label(each, "title"))
      == if script.title is none { 0 } else { 1 }
    invariant rows[..index].count(each => has_label(each, "tempo")) == if has_tempo { 1 } else { 0 }
    invariant is_tempo_for(script.tempo, rows[..index])
    invariant (open_cut is not none)
      == (spoken_in(rows[..index]).last() is some(last) and has_cut(last))

    proof no_later_row_mends_a_mistake(rows, index + 1)

    start = Place { line: index + 1, column: 1 }
    match kind_of(row) {
      :ignored => refuse_line_break(row, '#', start)
      :title(words) => {
        if script.title is not none { fail start.mistake(:second_title) }
        refuse_line_break(row, ':', start)
        script.title = words.text.trim()
      }
      :tempo(words) => {
        if has_tempo { fail start.mistake(:second_tempo) }
        script.tempo = read_tempo(words.text, Place { ..start, column: words.column })
        has_tempo = true
      }
      :spoken(side, words) => {
        if open_cut is some(cut) and script.lines.last()?.side == side {
          fail cut.mistake(:nobody_cuts_in)
        }

        (line, cut) = read_line(side, words.text.char_list(), start, words.column)
        open_cut = cut
        script.lines.push(line)
      }
      :unknown => fail start.mistake(:no_speaker)
    }
  }

  if script.lines.is_empty() { fail Mistake { line: 1, column: 1, problem: :no_lines } }

  (script, open_cut)
}

const gaps = ascii_set(" \t")

fn read_tempo(words: Str, start: Place) -> Tempo {
  claim succeeds == is_a_tempo(words)
  claim if succeeds { result == written_tempo(words) }

  if words.trim_chars(gaps).to_u64() is some(number) and Tempo.of(number) is some(tempo) {
    return tempo
  }

  fail Place { ..start, column: start.column + words.skip(0, gaps) }.mistake(:bad_tempo)
}

fn refuse_line_break(row: Str, mark: Ascii, start: Place) {
  if line_break_after(row, mark) is some(column) {
    fail Place { ..start, column }.mistake(:line_break)
  }
}

// The signs of a line that has these words, or none if a script would refuse them.
pub fn signs_of(words: Str) -> List<Sign>? {
  start = Place { line: 1, column: 1 }
  (line, _) = read_line(:inside, words.char_list(), start, 1) catch _ { return none }
  line.signs
}

// Also returns where the line's / is.
fn read_line(side: Side, words: [Char], start: Place, words_column: Int) -> (Line, Place?) {
  claim succeeds == is_well_written(words)
  claim if succeeds { result.0.side == side and says(result.0, words) }
  claim if succeeds { (result.1 is none) == (marked_cue(words) is none) }

  // A letter is still on the glass at its cue.
  claim if succeeds and result.0.signs.get(result.0.cue.sign) is some(cued) {
    result.0.cue.offset < cued.length
  }

  var reader = LineReader {}
  for offset, char in words {
    invariant every at in 0..offset { may_follow(words[..at], words[at]) }
    invariant reader.has_read(words[..offset])

    reader.read(char, Place { ..start, column: words_column + offset })
  }

  cut = reader.cut?.place
  (reader.finish(side, start), cut)
}

// What has been read of one line.
type LineReader {
  text: List<Char> = [],
  signs: List<Sign> = [],
  pause: Size = 0,            // The rest since the last letter.
  held_pause: Place? = none,  // Where a ~ made that rest longer.
  hurry: Place? = none,       // The ( that's open.
  cut: Cut? = none,
}

data Cut { place: Place, cue: Cue }

// Punctuation appears in the captions, and takes no time.
fn is_punctuation(char: Char) -> Bool {
  char is '.' | ',' | ';' | ':' | '!' | '?' | '\'' | '"' | '-' | '‘' | '’' | '“' | '”' | '–' | '—'
    | '…'
}

spec fn LineReader.has_read(self, words: [Char]) -> Bool {
  are_signs_for(@signs, @text, words)
    and @pause == marked_pause(words, @signs.size)
    and (@pause == 0 and @signs.size > 0) == ends_in_word(words)
    and (@held_pause is not none) == ends_in_held_pause(words)
    and words.count_of('(') - words.count_of(')') == (if @hurry is none { 0 } else { 1 })
    and @cut?.cue.sign == marked_cue(words)?.sign
    and @cut?.cue.offset == marked_cue(words)?.offset
    and (if @cut is some(cut) {
      cut.cue.sign <= @signs.size and cut.cue.offset < (@signs.get(cut.cue.sign)?.length else 1)
    })
    and (if ends_in_word(words) { ends_in_cut(words) == (@cut?.cue.sign == @signs.size) })
}

fn LineReader.is_in_word(self) -> Bool { @pause == 0 and not @signs.is_empty() }

fn LineReader.read(edit self, char: Char, place: Place) {
  step = if @hurry is none { ticks_per_beat } else { 1 }
  is_in_word = @is_in_word()

  match char {
    '~' if is_in_word => @hold(step)
    '~' => {
      @pause += step
      @held_pause = place
    }
    '(' if @hurry is none => @hurry = place
    '(' => fail place.mistake(:nested_hurry)
    ')' if @hurry is none => fail place.mistake(:unopened_hurry)
    ')' => @hurry = none
    '/' if @cut is none => @cut = Cut { place, cue: Cue { sign: @signs.size } }
    '/' => fail place.mistake(:second_cut)
    ' ' | '\t' => {
      if is_in_word { @pause = step }
      if @text.last() is some(last) and last != ' ' { @text.push(' ') }
    }
    _ if is_punctuation(char) => @text.push(char)
    else => {
      letter = Letter.from_char(char) else fail place.mistake(:no_sign)
      @signs.push(Sign { letter, pause: @pause, length: step, position: @text.size })
      @text.push(char)
      @pause = 0
      @held_pause = none
    }
  }
}

// The moment at which one more ~ would begin, in the letter that was read last.
fn LineReader.cue_in_hold(self) -> Cue {
  held = @signs.size - 1
  Cue { sign: held, offset: @signs[held].length }
}

fn LineReader.hold(edit self, ticks: Length) {
  here = @cue_in_hold()

  // A / that's still waiting for the next letter cues this part of the hold instead.
  if edit @cut is some(cut) and cut.cue.sign > here.sign { cut.cue = here }

  @signs[here.sign].length += ticks
}

fn LineReader.finish(take self, side: Side, start: Place) -> Line {
  if @hurry is some(place) { fail place.mistake(:unclosed_hurry) }
  if @signs.is_empty() { fail start.mistake(:no_letters) }
  if @held_pause is some(place) { fail place.mistake(:pause_at_end) }

  if @text.last() == ' ' { _ = @text.pop() }
  cue = @cut?.cue else Cue { sign: @signs.size - 1 }
  Line { side, text: @text, signs: @signs, cue }
}
