// The words under a figure.
import markup
import ./figure
import ./font
import ./glass { Side }
import ./notation { Script }
import ./palette { ink, pale_ink }
import ./timing { Stroke }

// A caption's font sizes.
const word_size = 15
const letter_size = 27

// The word being signalled, with its current letter picked out, and that letter's notes.
pub fn draw(side: Side, stroke: Stroke, script: Script, max_width: Int) -> Html {
  text = script.lines[stroke.line].text
  (before, after) = rest_of_word(text, stroke.position, max_width)
  notes = glass.chord(side, stroke.letter).sorted_by(spot => Int(spot)).map(spot => spot.note())
  """
    <text y="121" font-size="{word_size}" font-weight="bold" letter-spacing="1"><tspan fill="{ink}">{before}</tspan><tspan class="letter" font-size="{letter_size}" fill="{figure.blade_color(side)}">{stroke.letter.capital()}</tspan><tspan fill="#a3aeba">{after}</tspan></text>
    <text class="notes" y="140" font-size="12" fill="{pale_ink}">{notes.join(" + ")}</text>
    """
}

// The most characters that a caption has beside the current letter.
const max_neighbors = 10

// What's before and after one letter in its word. A word that's too long or too wide is cut short
// with dots.
fn rest_of_word(text: [Char], position: Size, max_width: Int) -> (Text, Text) {
  for room in reverse 0..=max_neighbors {
    (before, after) = neighbors(text, position, room)
    millipixels = spaced_width("{text[position].upper_ascii()}", letter_size)
      + spaced_width(before + after, word_size)
    if millipixels <= 1000 * max_width { return (before, after) }
  }

  panic("any letter fits between two sets of dots")
}

// In thousandths of a pixel. A caption has a pixel of letter spacing after each character.
fn spaced_width(text: Str, font_size: Int) -> Int {
  font.width(text, :bold, font_size) + 1000 * text.char_count()
}

// Up to `room` characters of the word round one letter, with dots where it goes on.
fn neighbors(text: [Char], position: Size, room: Size) -> (Text, Text) {
  var from = position, to = position + 1
  for _ in 0..room {
    can_grow_back = from > 0 and text[from - 1] != ' '
    can_grow_on = to < text.size and text[to] != ' '
    if can_grow_back and (position - from < to - position or not can_grow_on) {
      from -= 1
    } else if can_grow_on {
      to += 1
    }
  }

  dots_before = if from > 0 and text[from - 1] != ' ' { "…" } else { "" }
  dots_after = if to < text.size and text[to] != ' ' { "…" } else { "" }
  (
    dots_before + Text.from_chars(text[from..position]).upper_ascii(),
    Text.from_chars(text[position + 1..to]).upper_ascii() + dots_after,
  )
}
