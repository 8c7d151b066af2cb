// Reads a drawn figure as someone who faces it would. It uses none of the drawing code.
import ./semaphore { Direction, Letter }
import ./svg { Element }

// Degrees run clockwise from the picture's right. The signaller's right is the picture's left.
pub fn direction_at(degrees: F64) -> Direction {
  if not degrees.is_near((degrees / 45.0).round() * 45.0, 0.5) { panic("it's one of the eight") }
  (x, y) = (degrees.to_radians().cos().round(), degrees.to_radians().sin().round())
  Direction.all.first_where(each => F64(each.rightward) == -x and F64(each.upward) == -y)
    else panic("every eighth of a turn is a direction")
}

pub fn degrees_to(x: F64, y: F64) -> F64 { y.atan2(x).to_degrees() }

// The right arm's direction and the left one's, or nothing for a figure at rest.
pub fn arms(figure: Element) -> List<Direction> {
  figure.all("arm")
    .map(arm => arm.numbers("transform"))
    .sorted_by(transform => transform[0])
    .map(transform => direction_at(transform[2]))
}

pub fn letter(figure: Element) -> Letter? {
  pose = arms(figure)
  if pose.is_empty() { return none }
  Letter.all.first_where(each => pose == [each.right_arm, each.left_arm])
    else panic("the pose is a letter")
}

// The direction in which the partner has to point to reach the same spot.
pub fn mirrored(direction: Direction) -> Direction {
  Direction.all.first_where(each => {
    each.rightward == -direction.rightward and each.upward == direction.upward
  }) else panic("every direction has a mirror image")
}

pub fn stars(figure: Element) -> List<Direction> {
  figure.all("chime").map(star => {
    place = star.numbers("transform")
    direction_at(degrees_to(place[0], place[1]))
  })
}

// The directions of the dots of one color, on the ring round a figure.
pub fn dots(figure: Element, color: Str) -> List<Direction> {
  figure.named("circle").filter(dot => dot.get("fill") == color).map(direction_of_dot)
}

pub fn direction_of_dot(dot: Element) -> Direction {
  direction_at(degrees_to(dot.numbers("cx")[0], dot.numbers("cy")[0]))
}

// Each cleaner's own color, which is on their blades and their hat.
pub const orange = "#e8690b"
pub const blue = "#1467c9"

// An arrow round the ring. `turn` is the degrees from its tail to its tip, clockwise.
pub data Arrow { tail: F64, turn: F64, radius: F64 }

// Each arrow is an arc, and then a triangle that's drawn from its tip.
pub fn arrows(figure: Element) -> List<Arrow> {
  var found = List<Arrow>()
  for at, part in figure.children {
    if part.get("class") != "arrow" { continue }
    [x, y, radius, _, _, is_long, is_clockwise, end_x, end_y] =
      part.numbers("d") else panic("an arrow is one arc")
    head = figure.children[at + 1].numbers("d")
    way = if is_clockwise == 1.0 { 1.0 } else { -1.0 }
    (tail, neck, tip) = (degrees_to(x, y), degrees_to(end_x, end_y), degrees_to(head[0], head[1]))
    (shaft, point) = (within_a_turn(way * (neck - tail)), within_a_turn(way * (tip - neck)))

    // With the wrong flags, an arc joins the same two ends round some other center.
    expect x.hypot(y).is_near(radius, 0.2) and end_x.hypot(end_y).is_near(radius, 0.2)
    expect (is_long == 1.0) == (shaft > 180.0)

    // The head's base is at the end of the arc, and its tip is a little further on.
    expect (head[2] + head[4] - 2.0 * end_x).hypot(head[3] + head[5] - 2.0 * end_y) < 0.5
    expect 5.0 < point < 15.0
    found.push(Arrow { tail, turn: way * (shaft + point), radius })
  }

  found
}

fn within_a_turn(degrees: F64) -> F64 { degrees - 360.0 * (degrees / 360.0).floor() }

// The directions that an arrow leads through, from first to last. It stops a little short of both.
pub fn Arrow.path(self) -> List<Direction> {
  first = (@tail / 45.0).round() * 45.0
  steps = (@turn.abs() / 45.0).round().to_int() else panic("an angle is finite")
  expect @tail.is_near(first, 5.0) and @turn.abs().is_near(F64(steps) * 45.0, 10.0)
  List.filled_by(steps + 1, step => direction_at(first + @turn.sign() * 45.0 * F64(step)))
}

// The way that an arm goes between two directions, round its own side of the body. Neither arm
// passes through straight across.
pub fn swing(is_right_arm: Bool, from: Direction, to: Direction) -> List<Direction> {
  right: List<Direction> = [:low_left, :down, :low_right, :right, :high_right, :up, :high_left]
  reach = if is_right_arm { right } else { right.map(mirrored) }
  (some(first), some(last)) = (reach.find(from), reach.find(to)) else panic("the arm can get there")
  if first <= last { copy reach[first..=last] } else { reach[last..=first].reversed() }
}

// The arrows that a move between two poses calls for. At rest, both arms hang down.
pub fn moves(before: [Direction], after: [Direction]) -> List<List<Direction>> {
  [0, 1]
    .map(arm => swing(arm == 0, before.get(arm) else :down, after.get(arm) else :down))
    .filter(path => path.size > 1)
}

// The characters of each width in Liberation Sans Bold, which stands in for the card's fonts. These
// are from the font's file, whose em is 2,048.
const bold_widths: List<(Text, Int)> = [
  ("'", 487),
  ("I,.‘’ ", 569),
  ("!-:;", 682),
  ("\"", 971),
  ("“”", 1024),
  ("J–0123456789", 1139),
  ("+", 1196),
  ("FLTZ?", 1251),
  ("EPSVXY", 1366),
  ("ABCDHKNRU", 1479),
  ("GOQ", 1593),
  ("M", 1706),
  ("W", 1933),
  ("—…", 2048),
]

const regular_widths: List<(Text, Int)> = [("t ", 569), ("abeo0123456789", 1139), ("½", 1708)]

pub fn text_width(text: Str, size: F64, is_bold: Bool) -> F64 {
  widths = if is_bold { bold_widths } else { regular_widths }
  text.char_list().sum(char => {
    (_, units) = widths.first_where(each => each.0.chars.has(char)) else panic("it's in the font")
    F64(units) * size / 2048.0
  })
}

// The left and right edges of a rectangle, or of a line of text.
pub fn edges(element: Element) -> (F64, F64) {
  x = element.numbers("x")[0]
  if element.tag.name == "rect" { return (x, x + element.numbers("width")[0]) }

  is_bold = element.get("font-weight") == "bold"
  width = text_width(element.text, element.numbers("font-size")[0], is_bold)
  match element.get("text-anchor") {
    "start" => (x, x + width)
    "end" => (x - width, x)
    else => (x - width / 2.0, x + width / 2.0)
  }
}

pub fn caption_width(caption: Element) -> F64 {
  var total = 0.0
  for part in caption.children {
    size = part.numbers("font-size").first() else caption.numbers("font-size")[0]
    total += text_width(part.text, size, is_bold: true)
      + F64(part.text.char_count()) * caption.numbers("letter-spacing")[0]
  }

  total
}

// How far red is ahead of green in a figure's face, overalls and sleeve. It's 0 for a grey.
pub fn pinkness(figure: Element) -> List<Int> {
  complexion(figure).map(((red, green, _)) => red - green)
}

// A pink is a bright red with some blue in it.
pub fn is_pink(figure: Element) -> Bool {
  complexion(figure).all(((red, green, blue_part)) => {
    red > 220 and red - green > 100 and green < blue_part < red
  })
}

fn complexion(figure: Element) -> List<(Int, Int, Int)> {
  hand = figure.named("g")[0].named("circle")[0]  // It's outlined in the color of its sleeve.
  [figure.one("face").get("fill"), figure.named("rect")[0].get("fill"), hand.get("stroke")].map(
    color => (channel(color, 0), channel(color, 1), channel(color, 2))
  )
}

fn channel(color: Str, at: Int) -> Int {
  Int(color[1 + 2 * at..3 + 2 * at].parse_digits(16) else panic("a color is #rrggbb"))
}
