// Semaphore is taught in circles. One arm stays still, and the other goes on round from it, a step
// for each letter. The signs that aren't letters, cancel and numerals, are written as dashes.
const circles: List<Text> = ["ABCDEFG", "HIKLMN", "OPQRS", "TUY-", "-JV", "WX", "Z"]

test "the alphabet follows the circles that signallers learn" {
  for still, circle in circles {
    for step, char in circle.char_list() {
      letter = Letter.from_char(char) else continue
      expect letter.points(Direction.all[still])
      expect letter.points(Direction.all[still + step + 1])
    }
  }
}

test "only H, I, O, W, X and Z reach across the body" {
  across = Letter.all.filter(each => each.right_arm.rightward < 0 or each.left_arm.rightward > 0)
  expect across.map(letter => letter.capital()).join("") == "HIOWXZ"
}

expect Letter.from_char('q') == :q
expect Letter.from_char('Q') == :q
expect Letter.from_char('7') is none
expect Letter.from_char('é') is none
