import ./banter { panels_of }
import ./progress { from_panels }

test "a panel shows its number, its beats, its stars and the points" {
  source = "in: /um\nout: us"
  drawing = draw(from_panels(panels_of(source))[3], notation.parse(source)).xml()
  for words in [">4<", ">beat 2½ to 3<", ">OUTSIDE +2<", ">M<", ">S<", ">E4 + C5<"] {
    expect drawing.contains(words)
  }

  expect drawing.count("class=\"chime\"") == 4
}
