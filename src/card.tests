import ./banter { panels_of }

fn card_of(source: Str) -> Text {
  var bytes = List<u8>()
  draw(notation.parse(source), panels_of(source), piece => bytes.extend(piece))
  bytes.into_text() else panic("a card is text")
}

test "the card has every panel, four to a row, and the verdict" {
  card = card_of("in: /um\nout: us")
  expect card.count("class='panel'") == 5
  expect card.contains("translate(28 376)") and card.contains("translate(28 664)")
  expect card.contains("4 chimes. Inside 0, outside 4. Outside wins.")
}

test "a title can't break the picture" {
  expect card_of("title: <R&B>\u{1}\nin: a").contains(">&lt;R&amp;B&gt;\u{fffd}<")
}
