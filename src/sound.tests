import math { tau }
import ./banter { Turn, panels_of }
import ./glass { Spot }
import ./notation
import ./semaphore { Letter }
import ./timing { Parts, Stroke }

expect 2.0 * (near_gain + far_gain + chime_gain) < 1.0

test "a minute has as many beats as the tempo says" {
  tempo = each(40..=300)
  expect frame_at(tempo * ticks_per_beat, tempo) == frames_per_second * 60
}

fn recording(source: Str, tempo: Tempo = 140) -> List<u8> {
  var bytes = List<u8>()
  play(panels_of(source), tempo, piece => bytes.extend(piece))
  bytes
}

// The amplitude of one frequency, in the middle of a tick, clear of a squeak's scoop and yelp.
fn strength(bytes: [u8], tick: Int, channel: Int, hertz: F64, tempo: Tempo) -> F64 {
  (start, end) = (model_frame(tick, tempo), model_frame(tick + 1, tempo))
  window = min(4000, (end - start) / 2)
  first = (start + end - window) / 2
  var real = 0.0, imaginary = 0.0
  for at in 0..window {
    word = bytes.le16((first + at) * 4 + channel * 2) else panic("the tick was played")
    taper = 1.0 - (tau * F64(at) / F64(window)).cos()
    sample = taper * F64(i16.wrap(word)) / 32_767.0
    real += sample * (tau * hertz * F64(at) / 44_100.0).cos()
    imaginary += sample * (tau * hertz * F64(at) / 44_100.0).sin()
  }

  2.0 * real.hypot(imaginary) / F64(window)
}

// A chime's top mode is higher than anything in a squeak.
fn chimes_heard(bytes: [u8], tick: Int, tempo: Tempo = 140) -> List<Spot> {
  Spot.all.filter(spot => strength(bytes, tick, 0, spot.hertz * 4.0 * 5.4, tempo) > 0.002)
}

test "each letter sounds the notes of its two spots, on its cleaner's side" {
  (side, letter) = (each(Side.all), each(Letter.all))
  tempo = each(40, 140, 300)
  bytes = recording("{if side == :inside { "in" } else { "out" }}: ({letter.name})", tempo)
  (near, far) = if side == :inside { (0, 1) } else { (1, 0) }
  heard = Spot.all.filter(spot => strength(bytes, 0, near, spot.hertz, tempo) > 0.06)
  expect heard == Spot.all.filter(spot => glass.touches(side, letter, spot))
  expect Spot.all.all(spot => strength(bytes, 0, far, spot.hertz, tempo) < 0.06)
  expect chimes_heard(bytes, 0, tempo).is_empty()
}

test "the chime rings while blades share a spot, and only then" {
  // B-C-----..H-
  // .F-A---
  tempo = each(40, 97, 140, 300)
  bytes = recording("in: /bc~~ h\nout: fa~", tempo)
  heard =
    List.filled_by(12, tick => chimes_heard(bytes, tick, tempo).map(spot => spot.note()).join("+"))
  expect heard.join(",") == ",C4+A4,C4,C4,C4,C4,C4,,,,,"
}

test "a long meeting is still ringing at its end" {
  expect chimes_heard(recording("in: u~~~~~~~\nout: u~~~~~~~"), 15) == [:d5, :g5]
}

test "a rest is silent, and the sound ends with the last letter" {
  bytes = recording("in: a b")
  expect bytes.size == 6 * 9450 * 4
  expect bytes[2 * 9450 * 4..4 * 9450 * 4].all(byte => byte == 0)
}

test "the header gives the size of the samples, if it can" {
  expect header(6, 140).size == 44
  expect header(6, 140).le32(4) == 36 + 6 * 9450 * 4
  expect header(6, 140).le32(40) == 6 * 9450 * 4
  expect header(113_623, 140).le32(40) == 4_294_949_400
  expect header(113_624, 140) fails TooLong {}
}

test "a WAV file has room for fewer slow beats, and more quick ones" {
  expect header(32_463, 40).le32(40) == 32_463 * 33_075 * 4
  expect header(32_464, 40) fails TooLong {}
  expect header(243_478, 300).le32(40) == 243_478 * 4410 * 4
  expect header(243_479, 300) fails TooLong {}
  expect header(1 << 56, 40) fails TooLong {}
}

test "at every tempo, the header counts just the samples that follow it" {
  tempo = each(40..=300)
  expect Int(header(3, tempo).le32(40) else 0) == recording("in: ~(a)", tempo).size
}

// The left and right samples in turn. After the end there's silence.
fn level(bytes: [u8], at: Int) -> Int { Int(i16.wrap(bytes.le16(2 * at) else 0)) }

test "a held letter sounds just as it would alone, however the partner moves" {
  (holder, mover) = each(("in", "out"), ("out", "in"))

  // U meets none of these letters.
  together = recording("{holder}: u~~~\n{mover}: (da b)f")
  (held, moving) = (recording("{holder}: u~~~"), recording("{mover}: (~da b)f"))
  expect together.size == held.size
  for at in 0..together.size / 2 {
    // Each of the three was rounded.
    expect (level(together, at) - level(held, at) - level(moving, at)).abs() <= 1
  }
}

test "a letter that's repeated is struck again, and one that's held isn't" {
  expect recording("in: (uu)") == recording("in: (u)") + recording("in: (u)")
  expect recording("in: (u~)") == recording("in: u")
  expect recording("in: u") != recording("in: (uu)")
}

// What each ear should hear at a moment, worked out from the strokes and not from the panels.
fn model_mix(parts: Parts, frame: Int, tempo: Tempo) -> [F64; 2] {
  now = F64(frame) / 44_100.0
  var ears = [0.0, 0.0]
  for (side, part) in [(Side.inside, parts.inside), (Side.outside, parts.outside)] {
    for stroke in part.strokes.filter(each => is_down(each, frame, tempo)) {
      for spot in Spot.all.filter(spot => glass.touches(side, stroke.letter, spot)) {
        (age, left) = (now - seconds(stroke.start, tempo), seconds(stroke.end, tempo) - now)
        squeak = voices.squeak(side, spot, age, left)
        ears[0] += squeak * if side == :inside { near_gain } else { far_gain }
        ears[1] += squeak * if side == :inside { far_gain } else { near_gain }
      }
    }
  }

  for one in parts.inside.strokes.filter(each => is_down(each, frame, tempo)) {
    for other in parts.outside.strokes.filter(each => is_down(each, frame, tempo)) {
      age = now - seconds(max(one.start, other.start), tempo)
      left = seconds(min(one.end, other.end), tempo) - now
      for spot in glass.shared_spots(one.letter, other.letter) {
        for edit ear in ears { ear += chime_gain * voices.chime(spot, age, left) }
      }
    }
  }

  ears
}

// Half a beat lasts 30 seconds, divided by the tempo.
fn model_frame(tick: Int, tempo: Tempo) -> Int { 44_100 * 30 * tick / tempo }

fn is_down(stroke: Stroke, frame: Int, tempo: Tempo) -> Bool {
  model_frame(stroke.start, tempo) <= frame < model_frame(stroke.end, tempo)
}

fn seconds(tick: Int, tempo: Tempo) -> F64 { F64(model_frame(tick, tempo)) / 44_100.0 }

fn expect_the_model(source: Str, panels: [Panel], tempo: Tempo) {
  parts = timing.schedule(notation.parse(source))
  var bytes = List<u8>()
  play(panels, tempo, piece => bytes.extend(piece))
  first = model_frame(panels[0].start, tempo)
  expect bytes.size == (model_frame(duet.length(panels), tempo) - first) * 4
  for frame in 0..bytes.size / 4 by 101 {
    for channel, ear in model_mix(parts, first + frame, tempo) {
      expect F64(level(bytes, 2 * frame + channel)).is_near(ear * 32_767.0, 1.0)
    }
  }
}

test "there's one squeak for each blade's stroke, and one chime for each meeting" {
  source = "in: /bc~~ hu\nout: fa~ (~)u"
  expect_the_model(source, panels_of(source), each(40, 97, 140, 300))
}

test "any three panels sound as the strokes say" (turns: List<Turn>, pick: u16, tempo: Tempo) {
  source = banter.script_of(turns)
  panels = panels_of(source)
  expect_the_model(source, panels[Int(pick) % panels.size..].first_items(3), tempo)
}
