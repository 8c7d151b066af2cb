fn posed(letter: Letter?, came_from: Letter?) -> Text {
  Figure { side: :inside, letter, came_from, partner: none, meetings: [], blush: 0 }.draw().xml()
}

test "from the front, the signaller's right is the picture's left" {
  direction = each(Direction.all)
  (x, y) = toward(direction, 10.0)
  expect x.round().sign() == F64(-direction.rightward)
  expect y.round().sign() == F64(-direction.upward)
}

test "B holds the right arm out and the left one down" {
  expect posed(:b, none).contains("translate(-12 0) rotate(180)")
  expect posed(:b, none).contains("translate(12 0) rotate(90)")
}

test "only an arm that moved has an arrow" {
  expect posed(:b, came_from: :b).count("class=\"arrow\"") == 0
  expect posed(:b, came_from: :a).count("class=\"arrow\"") == 1
  expect posed(none, came_from: :r).count("class=\"arrow\"") == 2
}

test "an arm swings round its own side" {
  expect sweep(:right, none, :d) == (90, 270)
  expect sweep(:left, none, :k) == (90, -90)
  expect sweep(:left, :h, :o) == (135, -135)
}

expect blend([0, 10, 255], [255, 20, 0], 0) == "#000aff"
expect blend([0, 10, 255], [255, 20, 0], 100) == "#ff1400"
