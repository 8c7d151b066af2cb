expect chord(:inside, :b) == [:a4, :c4]
expect chord(:outside, :b) == [:c5, :c4]

expect shared_spots(:b, :f) == [:a4, :c4]
expect shared_spots(:b, :b) == [:c4]
expect shared_spots(:h, :h).is_empty()

test "letters meet in the same way whichever side they come from" {
  (one, other) = (each(Letter.all), each(Letter.all))
  expect shared_spots(one, other).size == shared_spots(other, one).size
}

test "each spot is tuned to the note that it's named for" {
  semitones_from_a4 = [-9, -5, -2, 0, 3, 5, 10, 12]
  for at, spot in Spot.all {
    expect spot.hertz.is_near(440.0 * (F64(semitones_from_a4[at]) / 12.0).exp2(), 0.01)
  }
}
