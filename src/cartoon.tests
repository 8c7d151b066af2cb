import ./banter { Turn, panels_of }
import ./onlooker
import ./svg { Element }

test "the figures only get pinker, and end fully pink" (turns: List<Turn>) {
  blushes = from_panels(panels_of(banter.script_of(turns))).map(cartoon => cartoon.blush)
  expect blushes.is_sorted()
  expect blushes[0] < 100 and blushes.last() == 100
}

test "a chime brings the blush on faster" {
  expect from_panels(panels_of("in: /u\nout: u")).map(cartoon => cartoon.blush) == [9, 90, 100]
}

test "a panel shows its number, its beats, its stars and the points" {
  source = "in: /um\nout: us"
  drawing = from_panels(panels_of(source))[3].draw(notation.parse(source)).xml()
  for words in [">4<", ">beat 2½ to 3<", ">OUTSIDE +2<", ">M<", ">S<", ">E4 + C5<"] {
    expect drawing.contains(words)
  }

  expect drawing.count("class=\"chime\"") == 4
}

fn read_back(cartoon: Cartoon, script: Script) -> Element {
  svg.read("<g>{cartoon.draw(script).xml()}</g>")
}

test "a four-digit tally stands apart from the banner" {
  source = "in: /{"u".repeat(600)}\nout: {"u".repeat(600)}"
  panel = read_back(from_panels(panels_of(source))[1199], notation.parse(source))
  expect panel.one("point").text == "OUTSIDE +2" and panel.one("tally").text == "1198 : 1200"
  expect onlooker.edges(panel.named("rect")[0]).1 < onlooker.edges(panel.one("tally")).0
}

test "a caption is the current word, or as much of it as fits" {
  text = "a squeegee, uncharacteristically".char_list()
  expect rest_of_word(text, 0) == ("", "")
  expect rest_of_word(text, 4) == ("SQ", "EEGEE,")
  expect rest_of_word(text, 12) == ("", "NCHARACTER…")
  expect rest_of_word(text, 22) == ("…RACTE", "ISTIC…")
  expect rest_of_word(text, 31) == ("…ERISTICALL", "")
}

test "a wide word is cut no shorter than it has to be" {
  text = "wwwwwwwwwwwwww".char_list()
  expect rest_of_word(text, 0) == ("", "WWWWWWWWW…")
  expect rest_of_word(text, 7) == ("…WWWW", "WWWW…")
  expect rest_of_word(text, 13) == ("…WWWWWWWWW", "")

  // This fits whole, though it wouldn't with dots for its last letter.
  expect rest_of_word("wwwwwwwwwwi".char_list(), 0) == ("", "WWWWWWWWWI")
}
