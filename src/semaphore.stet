// The flag semaphore alphabet, in the signaller's own terms. Left and right are always theirs.

// Where an arm points. `rightward` and `upward` are the signs of its two coordinates.
pub table Direction | rightward: Int | upward: Int {
  down              | 0              | -1
  low_right         | 1              | -1
  right             | 1              | 0
  high_right        | 1              | 1
  up                | 0              | 1
  high_left         | -1             | 1
  left              | -1             | 0
  low_left          | -1             | -1
}

// In H, I, O, W, X and Z, one arm reaches across the body.
pub table Letter | right_arm: Direction | left_arm: Direction {
  a              | :low_right           | :down
  b              | :right               | :down
  c              | :high_right          | :down
  d              | :up                  | :down
  e              | :down                | :high_left
  f              | :down                | :left
  g              | :down                | :low_left
  h              | :right               | :low_right
  i              | :high_right          | :low_right
  j              | :up                  | :left
  k              | :low_right           | :up
  l              | :low_right           | :high_left
  m              | :low_right           | :left
  n              | :low_right           | :low_left
  o              | :right               | :high_right
  p              | :right               | :up
  q              | :right               | :high_left
  r              | :right               | :left
  s              | :right               | :low_left
  t              | :high_right          | :up
  u              | :high_right          | :high_left
  v              | :up                  | :low_left
  w              | :high_left           | :left
  x              | :high_left           | :low_left
  y              | :high_right          | :left
  z              | :low_left            | :left
}

// No two letters can be mistaken for each other, even by a reader who can't tell the arms apart.
claim every one: Letter {
  every other: Letter {
    (one == other) == (other.points(one.right_arm) and other.points(one.left_arm))
  }
}

pub fn Letter.points(self, direction: Direction) -> Bool {
  @right_arm == direction or @left_arm == direction
}

// Accepts either case.
pub fn Letter.from_char(char: Char) -> Letter? {
  Letter.all.get(Int(char.lower_ascii()) - Int(Char('a')))
}

pub fn Letter.capital(self) -> Text { @name.upper_ascii() }
