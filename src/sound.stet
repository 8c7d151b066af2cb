// Mixes the panels into a 16-bit stereo WAV file.
import ./duet { Panel }
import ./glass { Side }
import ./notation { Tempo, ticks_per_beat }
import ./semaphore { Letter }
import ./voices

const frames_per_second = 44_100
const bytes_per_frame = 4

// The inside cleaner is on the left, as in the picture. Four blades and two chimes at their loudest
// add up to less than 1, so the mix can't clip.
const near_gain = 0.17
const far_gain = 0.06
const chime_gain = 0.26

// The frame at which a tick begins. At most tempos a tick isn't a whole number of frames, so this
// counts from the start of the duet, and the rounding never adds up.
fn frame_at(tick: Size, tempo: Tempo) -> Int {
  // Half a beat is 30 / tempo seconds. No tick is late, or a whole frame early.
  claim result * tempo <= tick * 30 * 44_100 < (result + 1) * tempo

  tick * frames_per_second * 60 / (tempo * ticks_per_beat)
}

// A WAV file's size has to fit in 32 bits, which allows for nearly seven hours.
pub type TooLong {}

pub fn header(ticks: Size, tempo: Tempo) -> List<u8> {
  // A duet is refused just when it doesn't fit, and otherwise the header has its true size.
  spec size = 4 * (ticks * 30 * 44_100 / tempo)
  claim succeeds == (36 + size < 1 << 32)
  claim if succeeds { result.le32(40) is some(stated) and stated == size }

  other_bytes = 36
  max_frames = (Int(u32.max_value()) - other_bytes) / bytes_per_frame

  // The first test keeps the second from overflowing.
  if ticks > max_frames or frame_at(ticks, tempo) > max_frames { fail TooLong {} }

  sample_bytes = frame_at(ticks, tempo) * bytes_per_frame

  var bytes = copy "RIFF".bytes
  bytes.put_le32(u32(other_bytes + sample_bytes))
  bytes.extend("WAVEfmt ")
  bytes.put_le32(16)  // The size of the format.
  bytes.put_le16(1)   // Plain integer samples.
  bytes.put_le16(2)   // Channels.
  bytes.put_le32(frames_per_second)
  bytes.put_le32(frames_per_second * bytes_per_frame)
  bytes.put_le16(bytes_per_frame)
  bytes.put_le16(16)  // Bits in a sample.
  bytes.extend("data")
  bytes.put_le32(u32(sample_bytes))
  bytes
}

// Passes on the samples that follow the header, a tick at a time.
pub fn play<E>(panels: [Panel], tempo: Tempo, add: fn([u8]) fails E) {
  for panel in panels {
    for tick in panel.start..panel.end { add(samples(panel, tick, tempo)) }
  }
}

fn samples(panel: Panel, tick: Size, tempo: Tempo) -> List<u8> {
  meetings = panel.meetings()
  span = span_of(panel.start, panel.end, tempo)
  inside_chord = chord_in(panel, :inside, tempo)
  outside_chord = chord_in(panel, :outside, tempo)
  var bytes = List<u8>()
  for frame in frame_at(tick, tempo)..frame_at(tick + 1, tempo) {
    inside = squeaks(inside_chord, frame)
    outside = squeaks(outside_chord, frame)
    (age, left) = span.timing_of(frame)
    chimes = chime_gain * meetings.sum(spot => voices.chime(spot, age, left))
    bytes.put_le16(quantize(near_gain * inside + far_gain * outside + chimes))
    bytes.put_le16(quantize(far_gain * inside + near_gain * outside + chimes))
  }

  bytes
}

fn squeaks(chord: Chord?, frame: Int) -> F64 {
  Chord { side, letter, span } = chord else return 0.0
  (age, left) = span.timing_of(frame)
  glass.chord(side, letter).sum(spot => voices.squeak(side, spot, age, left))
}

data Chord { side: Side, letter: Letter, span: Span }

fn chord_in(panel: Panel, side: Side, tempo: Tempo) -> Chord? {
  stroke = try panel.stroke(side)
  Chord { side, letter: stroke.letter, span: span_of(stroke.start, stroke.end, tempo) }
}

// The frames from `start` to just before `end`.
data Span { start: Int, end: Int }

fn span_of(start_tick: Size, end_tick: Size, tempo: Tempo) -> Span {
  Span { start: frame_at(start_tick, tempo), end: frame_at(end_tick, tempo) }
}

// The seconds since its start, and until its end.
fn Span.timing_of(self, frame: Int) -> (F64, F64) {
  second = F64(frames_per_second)
  (F64(frame - @start) / second, F64(@end - frame) / second)
}

fn quantize(sample: F64) -> u16 {
  level = (sample * 32_767.0).round().to_int(-32_767, 32_767) else panic("the gains leave headroom")
  u16.wrap(level)  // Two's complement.
}
