// Help with the word game: which letters would meet a partner's through the glass.
import ./glass
import ./semaphore { Letter }

// The letter that meets both blades of this one. L and T have none, since their mirror images are
// the signs for cancel and numerals.
pub fn mirror(letter: Letter) -> Letter? { replies(letter, meetings: 2).first() }

fn replies(letter: Letter, meetings: Int) -> List<Letter> {
  Letter.all.filter(reply => glass.shared_spots(letter, reply).size == meetings)
}

// A table with a row for each letter.
pub fn sheet(letters: [Letter]) -> Text {
  var text = "letter  two chimes  one chime\n"
  for letter in letters {
    both = mirror(letter)?.capital() else "-"
    one = replies(letter, meetings: 1).map(reply => reply.capital()).join(" ")
    text.add("{letter.capital().pad_end(8)}{both.pad_end(12)}{one}\n")
  }

  text
}

test "the mirror pairs" {
  mirrored = Letter.all.map(letter => mirror(letter)?.capital() else "-").join("")
  expect mirrored == "GFEDCBAZXPV-SNWJYRM-UKOIQH"
}
