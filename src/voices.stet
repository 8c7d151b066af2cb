// The squeak of a blade and the ring of a meeting.
//
// Each voice gives one sample, from -1 to 1, of a note that began `age` seconds ago and has `left`
// seconds to go. It's silent at both ends, so a note never clicks or spills into the next panel.
import math { tau }
import ./glass { Side, Spot }

// Rubber on glass: it scoops up to the note as it grips, judders, and yelps as it lifts.
pub fn squeak(side: Side, spot: Spot, age: F64, left: F64) -> F64 {
  scoop = 0.16 * 0.018 * (-age / 0.018).exp()
  yelp = 0.14 * 0.016 * (-left / 0.016).exp()
  wobble = waver(age, hertz: 5.6, depth: 0.004)
    + waver(age, hertz: 47.0, depth: 0.007)
    + waver(age, hertz: 113.0, depth: 0.008)
  cycles = spot.hertz * (age + scoop + yelp + wobble)

  grip = (-age / 0.07).exp()
  judder_hertz = (if side == :inside { 38.0 } else { 27.0 }) + F64(Int(spot))
  judder = 1.0 - (0.12 + 0.4 * grip) * (0.5 - 0.5 * (tau * judder_hertz * age).cos())
  loudness = (0.7 + 0.3 * grip) * judder * fade(age, 0.006) * fade(left, 0.022)
  loudness * read_wave(waves[Int(side)][Int(spot)], cycles)
}

// The modes of a struck glass bar: how far above the lowest each is, its share of the loudness, and
// the seconds that it takes to die down.
const chime_modes = [(1.0, 0.62, 0.35), (2.76, 0.26, 0.16), (5.4, 0.12, 0.08)]

// Two octaves above the spot's note. It sings on like a rubbed wine glass until the blades part.
pub fn chime(spot: Spot, age: F64, left: F64) -> F64 {
  ring = chime_modes.sum(((ratio, share, decay)) => {
    share * (0.15 + 0.85 * (-age / decay).exp()) * (tau * 4.0 * spot.hertz * ratio * age).sin()
  })

  ring * fade(age, 0.001) * fade(left, 0.04)
}

// How many seconds ahead a note has got, if its pitch swings by the fraction `depth`.
fn waver(age: F64, hertz: F64, depth: F64) -> F64 {
  depth / (tau * hertz) * (tau * hertz * age).sin()
}

// Rises smoothly from 0 to 1 over `span` seconds.
fn fade(seconds: F64, span: F64) -> F64 {
  if seconds >= span { return 1.0 }
  part = seconds / span
  part * part * (3.0 - 2.0 * part)
}

const wave_size = 2048
const top_harmonic_hertz = 5000.0
const waves: List<List<List<F64>>> = Side.all.map(side => Spot.all.map(spot => wave(side, spot)))

// One cycle of a blade sticking and slipping, which is a sawtooth with a resonance. The inside
// blade is dry and shrill, and the outside one is wet and hollow.
fn wave(side: Side, spot: Spot) -> List<F64> {
  (resonance, even_share) = if side == :inside { (2900.0, 1.0) } else { (1900.0, 0.35) }
  var samples = List.filled(wave_size, 0.0), harmonic = 1
  while F64(harmonic) * spot.hertz < top_harmonic_hertz {
    detuning = (F64(harmonic) * spot.hertz - resonance) / 450.0
    strength = (F64(harmonic).pow(-1.4) + 0.3 * (-detuning * detuning).exp())
      * (if harmonic % 2 == 0 { even_share } else { 1.0 })
    for at in 0..wave_size {
      samples[at] += strength * (tau * F64(harmonic * at) / F64(wave_size)).sin()
    }

    harmonic += 1
  }

  var peak = 0.0
  for sample in samples { peak = peak.max_ignoring_nan(sample.abs()) }
  samples.map(sample => sample / peak)
}

fn read_wave(samples: [F64], cycles: F64) -> F64 {
  place = cycles * F64(wave_size)
  whole = place.floor().to_int() else panic("a note's phase is finite")
  before = samples[whole % wave_size]
  before + (samples[(whole + 1) % wave_size] - before) * (place - place.floor())
}
