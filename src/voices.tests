test "a voice stays in range" (side: Side, spot: Spot, frames_old: u32, frames_left: u32) {
  (age, left) = (F64(frames_old) / 44100.0, F64(frames_left) / 44100.0)
  expect squeak(side, spot, age, left).abs() <= 1.0
  expect chime(spot, age, left).abs() <= 1.0
}

test "a note begins and ends in silence" {
  (side, spot) = (each(Side.all), each(Spot.all))
  (age, left) = each((0.0, 0.4), (0.4, 0.0))
  expect squeak(side, spot, age, left) == 0.0
  expect chime(spot, age, left) == 0.0
}

test "the two cleaners have different tones" {
  spot = each(Spot.all)
  (inside, outside) = (wave(:inside, spot), wave(:outside, spot))
  difference = List.filled_by(wave_size, at => (inside[at] - outside[at]).abs()).sum()
  expect difference / F64(wave_size) > 0.1
}

test "a chime's main note is two octaves above its spot's" {
  spot = each(Spot.all)
  var in_tune = 0.0, energy = 0.0
  for frame in 0..8820 {
    age = F64(frame) / 44100.0
    sample = chime(spot, age, 1.0)
    in_tune += sample * (tau * 4.0 * spot.hertz * age).sin()
    energy += sample * sample
  }

  // The share of the energy that's at that pitch.
  expect 2.0 * in_tune * in_tune / 8820.0 / energy > 0.8
}
