import ./banter { Turn, panels_of }
import ./glass { Side }
import ./onlooker
import ./semaphore { Direction }
import ./svg { Element }

fn card_of(source: Str) -> Text {
  var bytes = List<u8>()
  draw(notation.parse(source), panels_of(source), piece => bytes.extend(piece))
  bytes.into_text() else panic("a card is text")
}

test "the card has every panel, four to a row, and the verdict" {
  card = card_of("in: /um\nout: us")
  expect card.count("class='panel'") == 5
  expect card.contains("translate(28 376)") and card.contains("translate(28 664)")
  expect card.contains("4 chimes. Inside 0, outside 4. Outside wins.")
}

test "a title can't break the picture" {
  expect card_of("title: <R&B>\u{1}\nin: a").contains(">&lt;R&amp;B&gt;\u{fffd}<")
}

// The tests below read the finished picture, so they cover all that lies between a panel and its
// drawing.
fn drawn_panels(source: Str) -> List<Element> { svg.read(card_of(source)).all("panel") }

fn color_of(side: Side) -> Str {
  if side == :inside { onlooker.orange } else { onlooker.blue }
}

test "each figure signals its cleaner's letter, in their color" (turns: List<Turn>) {
  source = banter.script_of(turns)
  (panels, drawn) = (panels_of(source), drawn_panels(source))
  expect drawn.map(panel => onlooker.letter(panel.one("inside")))
    == panels.map(panel => panel.inside?.letter)
  expect drawn.map(panel => onlooker.letter(panel.one("outside")))
    == panels.map(panel => panel.outside?.letter)

  for side in Side.all {
    for arm in drawn.flat_map(panel => panel.one(side.name).all("arm")) {
      expect arm.children.last()?.get("stroke") == color_of(side)
    }
  }
}

test "the inside cleaner is in the room, on the left, and the outside one is in the sky" {
  card = svg.read(card_of("in: /um\nout: us"))
  backdrop = card.named("defs")[0].children[0]
  (side, color, half) = each(("inside", "#fcefd8", 0.0), ("outside", "#e0f1fc", 1.0))
  [scene] = backdrop.children.filter(part => part.get("fill") == color) else panic("it's drawn")
  (left, scene_width) = (scene.numbers("x")[0], scene.numbers("width")[0])
  for panel in card.all("panel") {
    expect panel.children[0].get("href") == "#{backdrop.get("id")}"
    x = panel.one(side).numbers("transform")[0]
    expect x.is_near(left + scene_width / 2.0, 1.0)
    expect (2.0 * x / F64(cartoon.width)).floor() == half
  }
}

test "the partner's blades show in a mirror, as stars where they meet" (turns: List<Turn>) {
  for panel in drawn_panels(banter.script_of(turns)) {
    for side in Side.all {
      figure = panel.one(side.name)
      own = Set.of(onlooker.arms(figure))
      partner = Set.of(onlooker.arms(panel.one(side.other().name)).map(onlooker.mirrored))
      expect Set.of(onlooker.stars(figure)) == partner.intersection(own)
      expect Set.of(onlooker.dots(figure, color_of(side.other()))) == partner.difference(own)
      expect onlooker.dots(figure, color_of(side)).is_empty()
    }
  }
}

test "the arrows lead from the pose in the panel before to this one" (turns: List<Turn>) {
  drawn = drawn_panels(banter.script_of(turns))
  for side in Side.all {
    var before = List<Direction>()
    for panel in drawn {
      figure = panel.one(side.name)
      pose = onlooker.arms(figure)
      expect onlooker.arrows(figure).map(arrow => arrow.path()) == onlooker.moves(before, pose)
      before = pose
    }
  }
}

test "the drawn figures only get pinker, and end pink" (turns: List<Turn>) {
  drawn = drawn_panels(banter.script_of(turns))
  for side in Side.all {
    figures = drawn.map(panel => panel.one(side.name))
    shades = figures.map(onlooker.pinkness)
    for part in 0..3 { expect shades.map(shade => shade[part]).is_sorted() }
    expect not onlooker.is_pink(figures[0]) and onlooker.is_pink(figures[figures.size - 1])
  }
}

test "the figures start grey" {
  first = drawn_panels("in: a{" a".repeat(60)}")[0].one(each("inside", "outside"))
  expect onlooker.pinkness(first).all(shade => shade.abs() < 15)
}

test "the banner and the tally give each star to whoever came second" (turns: List<Turn>) {
  source = banter.script_of(turns)
  (card, panels) = (svg.read(card_of(source)), panels_of(source))
  var chimes = 0, inside = 0, outside = 0
  for at, panel in card.all("panel") {
    stars = onlooker.stars(panel.one("inside")).size
    chimes += stars
    var banners = List<Text>()
    if stars > 0 {
      (some(one), some(other)) = (panels[at].inside, panels[at].outside) else panic("blades meet")
      if one.start > other.start {
        inside += stars
        banners.push("INSIDE +{stars}")
      } else if other.start > one.start {
        outside += stars
        banners.push("OUTSIDE +{stars}")
      } else {
        banners.push("DEAD HEAT")
      }
    }

    expect panel.all("point").map(banner => banner.text) == banners
    expect panel.one("tally").children.map(score => "{score.get("fill")} {score.text}")
      == ["{onlooker.orange} {inside}", "{onlooker.blue} {outside}"]
  }

  verdict = card.one("verdict").text
  expect verdict.starts_with("{chimes} chime")
  expect verdict.contains("Inside {inside}, outside {outside}.")
}

test "a dead heat has a banner, and leaves the tally alone" {
  last = drawn_panels("in: /bc hu\nout: f ~(~)u").last() else panic("there are panels")
  expect last.one("point").text == "DEAD HEAT"
  expect last.one("tally").children.map(score => score.text) == ["1", "2"]
}

// The note that the key shows under each direction of one cleaner's arms.
fn key_of(card: Element, side: Side) -> Map<Direction, Text> {
  rings = card.one("briefing").named("g")[0].named("g")
  [ring] = rings.filter(each => each.named("text").first()?.text == side.name.upper_ascii())
    else panic("each cleaner has one ring")
  expect ring.named("circle")[1..].all(dot => dot.get("fill") == color_of(side))
  Map.of(ring.named("text")[1..], label => {
    // The middle of a label is 5 above its baseline.
    degrees = onlooker.degrees_to(label.numbers("x")[0], label.numbers("y")[0] - 5.0)
    (onlooker.direction_at(degrees), copy label.text)
  })
}

test "the key has the README's ring of notes for the inside cleaner, and mirrors it outside" {
  card = svg.read(card_of("in: a"))
  clockwise: List<Direction> = [
    :up,
    :high_left,
    :left,
    :low_left,
    :down,
    :low_right,
    :right,
    :high_right,
  ]
  (inside, outside) = (key_of(card, :inside), key_of(card, :outside))
  expect clockwise.map(direction => copy inside[direction]).join(" ") == "A5 G5 C5 G4 C4 E4 A4 D5"
  expect clockwise.map(direction => copy outside[direction]).join(" ") == "A5 D5 A4 E4 C4 G4 C5 G5"
}

test "a caption has the figure's letter, and the key's notes for its arms" (turns: List<Turn>) {
  card = svg.read(card_of(banter.script_of(turns)))
  for side in Side.all {
    key = key_of(card, side)
    for figure in card.all(side.name) {
      expect figure.all("letter").first()?.text == onlooker.letter(figure)?.capital()
      expect figure.all("notes")
          .flat_map(notes => notes.text.split_text(" + ").map(note => copy note))
          .sorted()
        == onlooker.arms(figure).map(arm => copy key[arm]).sorted()
    }
  }
}

test "the captions go through the words, and the dialogue says where each line begins" {
  source = "in: (/Oh, hi!)\nout: (Me?) /\nin: (No.)"
  card = svg.read(card_of(source))
  (side, words) =
    each(("inside", "[O]H,|O[H],|[H]I!|H[I]!|[N]O.|N[O]."), ("outside", "[M]E?|M[E]?"))
  captions = card.all(side).filter_map(figure => {
    [before, letter, after] =
      (try figure.named("text").first()).children else panic("it has three parts")
    "{before.text}[{letter.text}]{after.text}"
  })

  expect captions.join("|") == words
  expect card.one("briefing").named("text").map(each => each.text).join(" ")
    == "1 INSIDE Oh, hi! 2 OUTSIDE Me? 7 INSIDE No."
}

fn expect_captions_in_their_halves(source: Str) {
  card = svg.read(card_of(source))
  for (side, left, right) in [("inside", 1.0, 190.0), ("outside", 190.0, 379.0)] {
    for figure in card.all(side) {
      caption = figure.named("text").first() else continue
      (middle, reach) = (figure.numbers("transform")[0], onlooker.caption_width(caption) / 2.0)
      expect left <= middle - reach and middle + reach <= right
    }
  }
}

test "a caption of wide letters stays in its cleaner's half" {
  expect_captions_in_their_halves("in: WWWWWWWWWWWWWW")
}

type Repeats = Int where 1 <= it <= 12

test "any caption stays in its cleaner's half" (runs: List<(u8, Repeats)>) {
  chars = "W—…MABCDEFGHIJKLNOPQRSTUVXYZ.,;:!?'\"-‘’“”–".char_list()
  word = runs.first_items(4)
    .map(((pick, repeats)) => "{chars[Int(pick) % chars.size]}".repeat(repeats))
    .join("")
  expect_captions_in_their_halves("in: a{word}\nout: {word.lower_ascii()}w")
}

test "the panels are numbered in reading order, and none is hidden" (turns: List<Turn>) {
  card = svg.read(card_of(banter.script_of(turns)))
  briefing = card.one("briefing")
  footer = card.named("rect").last() else panic("the card has a footer")
  var free_left = 0.0, row_top = 0.0
  var free_top = briefing.numbers("transform")[1] + briefing.children[0].numbers("height")[0]
  for at, panel in card.all("panel") {
    [x, y] = panel.numbers("transform") else panic("a panel has a place")
    expect panel.one("number").text == "{at + 1}"
    expect (y == row_top and x >= free_left) or (y >= free_top and x < F64(cartoon.width))
    (free_left, free_top, row_top) = (x + F64(cartoon.width), y + F64(cartoon.height), y)
    expect free_left <= card.numbers("width")[0]
  }

  expect free_top <= footer.numbers("y")[0] < card.numbers("height")[0]
}
