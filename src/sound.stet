// Mixes the panels into a 16-bit stereo WAV file.
import ./duet { Panel }
import ./glass { Side }
import ./notation { ticks_per_beat }
import ./voices

pub const beats_per_minute = 140
const frames_per_second = 44_100
const frames_per_tick = frames_per_second * 60 / (beats_per_minute * ticks_per_beat)
const bytes_per_frame = 4

// The inside cleaner is on the left, as in the picture. Four blades and two chimes at their loudest
// add up to less than 1, so the mix can't clip.
const near_gain = 0.17
const far_gain = 0.06
const chime_gain = 0.26

// A WAV file's size has to fit in 32 bits, which allows for nearly seven hours.
pub type TooLong {}

pub fn header(ticks: Size) -> List<u8> {
  other_bytes = 36
  if ticks > (Int(u32.max_value()) - other_bytes) / (frames_per_tick * bytes_per_frame) {
    fail TooLong {}
  }

  sample_bytes = ticks * frames_per_tick * bytes_per_frame

  var bytes = copy "RIFF".bytes
  bytes.put_le32(u32(other_bytes + sample_bytes))
  bytes.extend("WAVEfmt ")
  bytes.put_le32(16)  // The size of the format.
  bytes.put_le16(1)   // Plain integer samples.
  bytes.put_le16(2)   // Channels.
  bytes.put_le32(frames_per_second)
  bytes.put_le32(frames_per_second * bytes_per_frame)
  bytes.put_le16(bytes_per_frame)
  bytes.put_le16(16)  // Bits in a sample.
  bytes.extend("data")
  bytes.put_le32(u32(sample_bytes))
  bytes
}

// Passes on the samples that follow the header, a tick at a time.
pub fn play<E>(panels: [Panel], add: fn([u8]) fails E) {
  for panel in panels {
    for tick in panel.start..panel.end { add(samples(panel, tick)) }
  }
}

fn samples(panel: Panel, tick: Size) -> List<u8> {
  meetings = panel.meetings()
  var bytes = List<u8>()
  for frame in tick * frames_per_tick..(tick + 1) * frames_per_tick {
    inside = squeaks(panel, :inside, frame)
    outside = squeaks(panel, :outside, frame)
    (age, left) = timing_of(frame, panel.start, panel.end)
    chimes = chime_gain * meetings.sum(spot => voices.chime(spot, age, left))
    bytes.put_le16(quantize(near_gain * inside + far_gain * outside + chimes))
    bytes.put_le16(quantize(far_gain * inside + near_gain * outside + chimes))
  }

  bytes
}

fn squeaks(panel: Panel, side: Side, frame: Int) -> F64 {
  stroke = panel.stroke(side) else return 0.0
  (age, left) = timing_of(frame, stroke.start, stroke.end)
  glass.chord(side, stroke.letter).sum(spot => voices.squeak(side, spot, age, left))
}

// The seconds since the tick `start`, and until the tick `end`.
fn timing_of(frame: Int, start: Size, end: Size) -> (F64, F64) {
  second = F64(frames_per_second)
  (F64(frame - start * frames_per_tick) / second, F64(end * frames_per_tick - frame) / second)
}

fn quantize(sample: F64) -> u16 {
  level = (sample * 32_767.0).round().to_int(-32_767, 32_767) else panic("the gains leave headroom")
  u16.wrap(level)  // Two's complement.
}
