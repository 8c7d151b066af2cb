import math { tau }
import ./banter { panels_of }
import ./glass { Spot }
import ./semaphore { Letter }

expect frames_per_tick * beats_per_minute * ticks_per_beat == frames_per_second * 60
expect 2.0 * (near_gain + far_gain + chime_gain) < 1.0

fn recording(source: Str) -> List<u8> {
  var bytes = List<u8>()
  play(panels_of(source), piece => bytes.extend(piece))
  bytes
}

// The amplitude of one frequency, in the middle of a tick.
fn strength(bytes: [u8], tick: Int, channel: Int, hertz: F64) -> F64 {
  window = 4000
  var real = 0.0, imaginary = 0.0
  for at in 0..window {
    word = bytes.le16((tick * 9450 + 2700 + at) * 4 + channel * 2) else panic("the tick was played")
    taper = 1.0 - (tau * F64(at) / F64(window)).cos()
    sample = taper * F64(i16.wrap(word)) / 32_767.0
    real += sample * (tau * hertz * F64(at) / 44_100.0).cos()
    imaginary += sample * (tau * hertz * F64(at) / 44_100.0).sin()
  }

  2.0 * real.hypot(imaginary) / F64(window)
}

// A chime's top mode is higher than anything in a squeak.
fn chimes_heard(bytes: [u8], tick: Int) -> List<Spot> {
  Spot.all.filter(spot => strength(bytes, tick, 0, spot.hertz * 4.0 * 5.4) > 0.002)
}

test "each letter sounds the notes of its two spots, on its cleaner's side" {
  (side, letter) = (each(Side.all), each(Letter.all))
  bytes = recording("{if side == :inside { "in" } else { "out" }}: ({letter.name})")
  (near, far) = if side == :inside { (0, 1) } else { (1, 0) }
  heard = Spot.all.filter(spot => strength(bytes, 0, near, spot.hertz) > 0.06)
  expect heard == Spot.all.filter(spot => glass.touches(side, letter, spot))
  expect Spot.all.all(spot => strength(bytes, 0, far, spot.hertz) < 0.06)
  expect chimes_heard(bytes, 0).is_empty()
}

test "the chime rings while blades share a spot, and only then" {
  // B-C-----..H-
  // .F-A---
  bytes = recording("in: /bc~~ h\nout: fa~")
  heard = List.filled_by(12, tick => chimes_heard(bytes, tick).map(spot => spot.note()).join("+"))
  expect heard.join(",") == ",C4+A4,C4,C4,C4,C4,C4,,,,,"
}

test "a long meeting is still ringing at its end" {
  expect chimes_heard(recording("in: u~~~~~~~\nout: u~~~~~~~"), 15) == [:d5, :g5]
}

test "a rest is silent, and the sound ends with the last letter" {
  bytes = recording("in: a b")
  expect bytes.size == 6 * 9450 * 4
  expect bytes[2 * 9450 * 4..4 * 9450 * 4].all(byte => byte == 0)
}

test "the header gives the size of the samples, if it can" {
  expect header(6).size == 44
  expect header(6).le32(4) == 36 + 6 * 9450 * 4
  expect header(6).le32(40) == 6 * 9450 * 4
  expect header(113_623).le32(40) == 4_294_949_400
  expect header(113_624) fails TooLong {}
}
