test "a voice stays in range" (side: Side, spot: Spot, frames_old: u32, frames_left: u32) {
  (age, left) = (F64(frames_old) / 44100.0, F64(frames_left) / 44100.0)
  expect squeak(side, spot, age, left).abs() <= 1.0
  expect chime(spot, age, left).abs() <= 1.0
}

test "a note begins and ends in silence" {
  (side, spot) = (each(Side.all), each(Spot.all))
  (age, left) = each((0.0, 0.4), (0.4, 0.0))
  expect squeak(side, spot, age, left) == 0.0
  expect chime(spot, age, left) == 0.0
}

test "the two cleaners have different tones" {
  spot = each(Spot.all)
  (inside, outside) = (wave(:inside, spot), wave(:outside, spot))
  difference = List.filled_by(wave_size, at => (inside[at] - outside[at]).abs()).sum()
  expect difference / F64(wave_size) > 0.1
}
