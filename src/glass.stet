// The pane, its eight spots and their notes, and which spots a letter touches from each side.
import ./semaphore { Direction, Letter }

pub type Side = inside | outside

pub fn Side.other(self) -> Side {
  if self == :inside { :outside } else { :inside }
}

// The spots are named for their notes, which are pentatonic so that any four go together. A higher
// spot has a higher note. `across` grows to the right for someone who's looking out of the window.
pub table Spot | across: Int | height: Int | hertz: F64 {
  c4           | 0           | -1          | 261.63
  e4           | 1           | -1          | 329.63
  g4           | -1          | -1          | 392.0
  a4           | 1           | 0           | 440.0
  c5           | -1          | 0           | 523.25
  d5           | 1           | 1           | 587.33
  g5           | -1          | 1           | 783.99
  a5           | 0           | 1           | 880.0
}

pub fn Spot.note(self) -> Text { @name.upper_ascii() }

pub table spot_under(side: Side, arm: Direction) -> Spot {
  _        | :down       => :c4
  _        | :up         => :a5
  :inside  | :low_right  => :e4
  :inside  | :right      => :a4
  :inside  | :high_right => :d5
  :inside  | :low_left   => :g4
  :inside  | :left       => :c5
  :inside  | :high_left  => :g5
  :outside | :low_right  => :g4
  :outside | :right      => :c5
  :outside | :high_right => :g5
  :outside | :low_left   => :e4
  :outside | :left       => :a4
  :outside | :high_left  => :d5
}

// A blade lands where its arm points, and the two cleaners face each other.
claim every arm: Direction {
  spot_under(:inside, arm).across == arm.rightward
    and spot_under(:outside, arm).across == -arm.rightward
    and spot_under(:inside, arm).height == arm.upward
    and spot_under(:outside, arm).height == arm.upward
}

// The spots under the right blade and the left one.
pub fn chord(side: Side, letter: Letter) -> [Spot; 2] {
  claim result[0] != result[1]

  [spot_under(side, letter.right_arm), spot_under(side, letter.left_arm)]
}

pub fn touches(side: Side, letter: Letter, spot: Spot) -> Bool {
  claim result
    == (spot == spot_under(side, letter.right_arm) or spot == spot_under(side, letter.left_arm))

  chord(side, letter).has(spot)
}

// The same letter is a different chord from each side, unless it's its own mirror image.
claim every letter: Letter {
  (letter is :d | :n | :r | :u)
    == (touches(:outside, letter, chord(:inside, letter)[0])
      and touches(:outside, letter, chord(:inside, letter)[1]))
}

// The spots where blades meet while these two letters are on the glass.
pub fn shared_spots(inside: Letter, outside: Letter) -> List<Spot> {
  claim every spot: Spot {
    result.has(spot) == (touches(:inside, inside, spot) and touches(:outside, outside, spot))
  }

  claim result.size <= 2 and (result.size < 2 or result[0] != result[1])

  chord(:inside, inside).filter(spot => touches(:outside, outside, spot))
}
