// Measures type in Helvetica or Arial, which the card asks for, and which have the same widths.

pub type Weight = regular | bold

// In thousandths of a pixel, so that pieces of a line add up with no rounding.
pub fn width(text: Str, weight: Weight, font_size: Int) -> Int {
  var total = 0
  for char in text.chars {
    total += if weight == :bold { bold_width(char) } else { regular_width(char) }
  }

  total * font_size
}

// In thousandths of the font's size. This knows only the characters of a panel's beats.
fn regular_width(char: Char) -> Int {
  match char {
    ' ' | 't' => 278
    '½' => 834
    else => 556  // The digits, and the other letters of "beat" and "to".
  }
}

// In thousandths of the font's size. This knows only the characters of a tally or a caption.
fn bold_width(char: Char) -> Int {
  match char {
    '\'' => 238
    ' ' | 'I' | '.' | ',' | '‘' | '’' => 278
    '!' | '-' | ':' | ';' => 333
    '"' => 474
    '“' | '”' => 500
    '0'..='9' | 'J' | '–' => 556
    'F' | 'L' | 'T' | 'Z' | '?' => 611
    'E' | 'P' | 'S' | 'V' | 'X' | 'Y' => 667
    'A' | 'B' | 'C' | 'D' | 'H' | 'K' | 'N' | 'R' | 'U' => 722
    'G' | 'O' | 'Q' => 778
    'M' => 833
    'W' => 944
    else => 1000  // The long dash and the dots.
  }
}
