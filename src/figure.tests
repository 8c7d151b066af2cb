import ./onlooker
import ./svg { Element }

fn posed(letter: Letter?, came_from: Letter?) -> Text {
  Figure { side: :inside, letter, came_from, partner: none, meetings: [], blush: 0 }.draw().xml()
}

test "from the front, the signaller's right is the picture's left" {
  direction = each(Direction.all)
  (x, y) = toward(direction, 10.0)
  expect x.round().sign() == F64(-direction.rightward)
  expect y.round().sign() == F64(-direction.upward)
}

test "B holds the right arm out and the left one down" {
  expect posed(:b, none).contains("translate(-12 0) rotate(180)")
  expect posed(:b, none).contains("translate(12 0) rotate(90)")
}

test "only an arm that moved has an arrow" {
  expect posed(:b, came_from: :b).count("class=\"arrow\"") == 0
  expect posed(:b, came_from: :a).count("class=\"arrow\"") == 1
  expect posed(none, came_from: :r).count("class=\"arrow\"") == 2
}

test "an arm swings round its own side" {
  expect sweep(:right, none, :d) == (90, 270)
  expect sweep(:left, none, :k) == (90, -90)
  expect sweep(:left, :h, :o) == (135, -135)
}

expect blend([0, 10, 255], [255, 20, 0], 0) == "#000aff"
expect blend([0, 10, 255], [255, 20, 0], 100) == "#ff1400"

fn drawn(letter: Letter?, came_from: Letter?) -> Element {
  svg.read("<svg>{posed(letter, came_from)}</svg>")
}

// Every letter, and the rest position.
const poses: List<Letter?> = List.filled_by(27, at => Letter.all.get(at))

test "every move has arrows that follow the arms, and keep clear of each other" {
  from = each(poses)
  before = onlooker.arms(drawn(from, none))
  for to in poses {
    figure = drawn(to, came_from: from)
    arrows = onlooker.arrows(figure)
    paths = arrows.map(arrow => arrow.path())
    expect paths == onlooker.moves(before, onlooker.arms(figure))
    if arrows is [one, other] and paths[0].count(direction => paths[1].has(direction)) > 1 {
      expect (one.radius - other.radius).abs() > 8.0
    }
  }
}

test "each blade lies across the spot that its arm points to" {
  letter = each(Letter.all)
  figure = drawn(letter, none)
  expect onlooker.letter(figure) == letter
  for arm in figure.all("arm") {
    [shoulder, _, angle] = arm.numbers("transform") else panic("an arm turns at its shoulder")
    [reach, top, length] =
      arm.children[arm.children.size - 1].numbers("d") else panic("the blade is drawn last")
    (cos, sin) = (angle.to_radians().cos(), angle.to_radians().sin())
    covered = figure.named("circle").filter(dot => dot.get("class") != "face").filter(dot => {
      (x, y) = (dot.numbers("cx")[0] - shoulder, dot.numbers("cy")[0])
      (x * cos + y * sin).is_near(reach, 0.5) and top < y * cos - x * sin < top + length
    })

    expect covered.map(onlooker.direction_of_dot) == [onlooker.direction_at(angle)]
  }
}

test "each step of the blush is drawn at least as pink as the one before" {
  (side, letter) = (each(Side.all), each(poses[0], none))
  shades = List.filled_by(101, blush => {
    figure = Figure { side, letter, came_from: none, partner: none, meetings: [], blush }
    onlooker.pinkness(svg.read("<svg>{figure.draw().xml()}</svg>"))
  })

  for part in 0..3 {
    expect shades.map(shade => shade[part]).is_sorted()
    expect shades[0][part] + 40 < shades[50][part] < shades[100][part] - 40
  }
}
