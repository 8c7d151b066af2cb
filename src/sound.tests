import math { tau }
import ./banter { Turn, panels_of }
import ./glass { Spot }
import ./notation
import ./semaphore { Letter }
import ./timing { Parts, Stroke }

expect frames_per_tick * beats_per_minute * ticks_per_beat == frames_per_second * 60
expect 2.0 * (near_gain + far_gain + chime_gain) < 1.0

fn recording(source: Str) -> List<u8> {
  var bytes = List<u8>()
  play(panels_of(source), piece => bytes.extend(piece))
  bytes
}

// The amplitude of one frequency, in the middle of a tick.
fn strength(bytes: [u8], tick: Int, channel: Int, hertz: F64) -> F64 {
  window = 4000
  var real = 0.0, imaginary = 0.0
  for at in 0..window {
    word = bytes.le16((tick * 9450 + 2700 + at) * 4 + channel * 2) else panic("the tick was played")
    taper = 1.0 - (tau * F64(at) / F64(window)).cos()
    sample = taper * F64(i16.wrap(word)) / 32_767.0
    real += sample * (tau * hertz * F64(at) / 44_100.0).cos()
    imaginary += sample * (tau * hertz * F64(at) / 44_100.0).sin()
  }

  2.0 * real.hypot(imaginary) / F64(window)
}

// A chime's top mode is higher than anything in a squeak.
fn chimes_heard(bytes: [u8], tick: Int) -> List<Spot> {
  Spot.all.filter(spot => strength(bytes, tick, 0, spot.hertz * 4.0 * 5.4) > 0.002)
}

test "each letter sounds the notes of its two spots, on its cleaner's side" {
  (side, letter) = (each(Side.all), each(Letter.all))
  bytes = recording("{if side == :inside { "in" } else { "out" }}: ({letter.name})")
  (near, far) = if side == :inside { (0, 1) } else { (1, 0) }
  heard = Spot.all.filter(spot => strength(bytes, 0, near, spot.hertz) > 0.06)
  expect heard == Spot.all.filter(spot => glass.touches(side, letter, spot))
  expect Spot.all.all(spot => strength(bytes, 0, far, spot.hertz) < 0.06)
  expect chimes_heard(bytes, 0).is_empty()
}

test "the chime rings while blades share a spot, and only then" {
  // B-C-----..H-
  // .F-A---
  bytes = recording("in: /bc~~ h\nout: fa~")
  heard = List.filled_by(12, tick => chimes_heard(bytes, tick).map(spot => spot.note()).join("+"))
  expect heard.join(",") == ",C4+A4,C4,C4,C4,C4,C4,,,,,"
}

test "a long meeting is still ringing at its end" {
  expect chimes_heard(recording("in: u~~~~~~~\nout: u~~~~~~~"), 15) == [:d5, :g5]
}

test "a rest is silent, and the sound ends with the last letter" {
  bytes = recording("in: a b")
  expect bytes.size == 6 * 9450 * 4
  expect bytes[2 * 9450 * 4..4 * 9450 * 4].all(byte => byte == 0)
}

test "the header gives the size of the samples, if it can" {
  expect header(6).size == 44
  expect header(6).le32(4) == 36 + 6 * 9450 * 4
  expect header(6).le32(40) == 6 * 9450 * 4
  expect header(113_623).le32(40) == 4_294_949_400
  expect header(113_624) fails TooLong {}
}

// The left and right samples in turn. After the end there's silence.
fn level(bytes: [u8], at: Int) -> Int { Int(i16.wrap(bytes.le16(2 * at) else 0)) }

test "a held letter sounds just as it would alone, however the partner moves" {
  (holder, mover) = each(("in", "out"), ("out", "in"))

  // U meets none of these letters.
  together = recording("{holder}: u~~~\n{mover}: (da b)f")
  (held, moving) = (recording("{holder}: u~~~"), recording("{mover}: (~da b)f"))
  expect together.size == held.size
  for at in 0..together.size / 2 {
    // Each of the three was rounded.
    expect (level(together, at) - level(held, at) - level(moving, at)).abs() <= 1
  }
}

test "a letter that's repeated is struck again, and one that's held isn't" {
  expect recording("in: (uu)") == recording("in: (u)") + recording("in: (u)")
  expect recording("in: (u~)") == recording("in: u")
  expect recording("in: u") != recording("in: (uu)")
}

// What each ear should hear at a moment, worked out from the strokes and not from the panels.
fn model_mix(parts: Parts, frame: Int) -> [F64; 2] {
  now = F64(frame) / 44_100.0
  var ears = [0.0, 0.0]
  for (side, part) in [(Side.inside, parts.inside), (Side.outside, parts.outside)] {
    for stroke in part.strokes.filter(each => is_down(each, frame)) {
      for spot in Spot.all.filter(spot => glass.touches(side, stroke.letter, spot)) {
        squeak = voices.squeak(side, spot, now - seconds(stroke.start), seconds(stroke.end) - now)
        ears[0] += squeak * if side == :inside { near_gain } else { far_gain }
        ears[1] += squeak * if side == :inside { far_gain } else { near_gain }
      }
    }
  }

  for one in parts.inside.strokes.filter(each => is_down(each, frame)) {
    for other in parts.outside.strokes.filter(each => is_down(each, frame)) {
      age = now - seconds(max(one.start, other.start))
      left = seconds(min(one.end, other.end)) - now
      for spot in glass.shared_spots(one.letter, other.letter) {
        for edit ear in ears { ear += chime_gain * voices.chime(spot, age, left) }
      }
    }
  }

  ears
}

fn is_down(stroke: Stroke, frame: Int) -> Bool { stroke.start <= frame / 9450 < stroke.end }

fn seconds(tick: Int) -> F64 { F64(tick * 9450) / 44_100.0 }

fn expect_the_model(source: Str, panels: [Panel]) {
  parts = timing.schedule(notation.parse(source))
  var bytes = List<u8>()
  play(panels, piece => bytes.extend(piece))
  expect bytes.size == (duet.length(panels) - panels[0].start) * 9450 * 4
  for frame in 0..bytes.size / 4 by 101 {
    for channel, ear in model_mix(parts, panels[0].start * 9450 + frame) {
      expect F64(level(bytes, 2 * frame + channel)).is_near(ear * 32_767.0, 1.0)
    }
  }
}

test "there's one squeak for each blade's stroke, and one chime for each meeting" {
  source = "in: /bc~~ hu\nout: fa~ (~)u"
  expect_the_model(source, panels_of(source))
}

test "any three panels sound as the strokes say" (turns: List<Turn>, pick: u16) {
  source = banter.script_of(turns)
  panels = panels_of(source)
  expect_the_model(source, panels[Int(pick) % panels.size..].first_items(3))
}
