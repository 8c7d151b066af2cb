// Decides when each letter lands on the glass, and when it lifts.
import ./glass { Side }
import ./notation { Cue, Line, Script, Sign, ticks_per_beat }
import ./semaphore { Letter }

// A letter's time on the glass, from the tick `start` to just before `end`. `line` and `position`
// find it in the script.
pub data Stroke { letter: Letter, start: Size, end: Size, line: Size, position: Size }
  where start < end

// All of one cleaner's strokes.
pub type Part { pub readonly strokes: List<Stroke> = [] }
  // A cleaner signals one letter at a time.
  claim in_order(@strokes)

pub spec fn in_order(strokes: [Stroke]) -> Bool {
  every later in 0..strokes.size {
    every earlier in 0..later { strokes[earlier].end <= strokes[later].start }
  }
}

pub data Parts { inside: Part, outside: Part }

pub fn Parts.of(self, side: Side) -> read Part {
  if side == :inside { @inside } else { @outside }
}

// A reply lands this far behind its cue, so that it arrives second.
const reply_lag = 1

spec fn strokes_of(parts: Parts, side: Side) -> [Stroke] {
  if side == :inside { parts.inside.strokes } else { parts.outside.strokes }
}

// How many letters one cleaner has in these lines.
spec fn letter_count(lines: [Line], side: Side) -> Int {
  lines.sum(line => if line.side == side { line.signs.size } else { 0 })
}

// The strokes from `first` on are a line's letters, with their marked lengths and pauses, counted
// from the tick `from`.
spec fn signals(strokes: [Stroke], first: Int, signs: [Sign], number: Int, from: Int) -> Bool {
  0 <= first and first + signs.size <= strokes.size and every at, sign in signs {
    stroke = strokes[first + at]
    stroke.letter == sign.letter
      and stroke.start == sign.pause + (if at == 0 { from } else { strokes[first + at - 1].end })
      and stroke.end == stroke.start + sign.length
      and stroke.line == number
      and stroke.position == sign.position
  }
}

// When a cleaner whose earlier strokes end before `first` can begin: on cue, but after a beat's
// rest.
spec fn entry(strokes: [Stroke], first: Int, cue: Int) -> Int {
  if strokes.get(first - 1) is some(last) { max(cue, last.end + 2) } else { cue }
}

// The tick at which the line before this one cues it: half a beat behind its cue, or at its end.
spec fn cue_for(parts: Parts, lines: [Line], number: Int) -> Int {
  line = lines.get(number - 1) else return 0
  strokes = strokes_of(parts, line.side)
  first = letter_count(lines[..number - 1], line.side)
  if line.cue.sign < line.signs.size {
    (strokes.get(first + line.cue.sign)?.start else 0) + line.cue.offset + 1
  } else {
    strokes.get(first + line.signs.size - 1)?.end else 0
  }
}

spec fn is_played(parts: Parts, lines: [Line], number: Int) -> Bool {
  line = lines.get(number) else return false
  strokes = strokes_of(parts, line.side)
  first = letter_count(lines[..number], line.side)
  signals(strokes, first, line.signs, number, entry(strokes, first, cue_for(parts, lines, number)))
}

spec fn written(lines: [Line], side: Side) -> [Letter] {
  lines.flat_map(line => if line.side == side { line.signs.map(sign => sign.letter) } else { [] })
}

pub fn schedule(script: Script) -> Parts {
  // Each line is played as it's marked, from its cue, and there are no other strokes.
  claim every number in 0..script.lines.size { is_played(result, script.lines, number) }
  claim every side: Side {
    strokes_of(result, side).size == letter_count(script.lines, side)
  }

  // No letter is lost, added, moved or given to the other cleaner.
  claim every side: Side {
    strokes_of(result, side).map(stroke => stroke.letter) == written(script.lines, side)
  }

  var parts = Parts { inside: Part {}, outside: Part {} }
  var cue_tick: Size = 0
  for number, line in script.lines {
    invariant parts.inside.strokes.size == letter_count(script.lines[..number], :inside)
    invariant parts.outside.strokes.size == letter_count(script.lines[..number], :outside)
    invariant parts.inside.strokes.map(stroke => stroke.letter)
      == written(script.lines[..number], :inside)
    invariant parts.outside.strokes.map(stroke => stroke.letter)
      == written(script.lines[..number], :outside)
    invariant cue_tick == cue_for(parts, script.lines, number)
    invariant every done in 0..number { is_played(parts, script.lines, done) }

    edit part = if line.side == :inside { parts.inside } else { parts.outside }
    first = part.strokes.size
    part.add(line.signs, number, cue_tick)
    cue_tick = tick_for(line.cue, part.strokes[first..])
  }

  parts
}

// The chart and the points are made from these strokes alone.
pub proof fn a_tempo_moves_no_stroke(script: Script, tempo: notation.Tempo) {
  claim schedule(Script { ..script, tempo }) == schedule(script)
}

// When the line that has these strokes calls for its reply.
pub fn tick_for(cue: Cue, strokes: [Stroke]) -> Size {
  if strokes.get(cue.sign) is some(cued) {
    cued.start + cue.offset + reply_lag
  } else {
    strokes[strokes.size - 1].end
  }
}

// A line by itself, from tick 0.
pub fn solo(signs: [Sign]) -> Part {
  var part = Part {}
  part.add(signs, number: 0, cue_tick: 0)
  part
}

// A cleaner who's still busy at `cue_tick` finishes, and rests for a beat, before the new line.
pub fn Part.next_start(self, cue_tick: Size) -> Size {
  if @strokes.last() is some(last) { max(cue_tick, last.end + ticks_per_beat) } else { cue_tick }
}

fn Part.add(edit self, signs: [Sign], number: Size, cue_tick: Size) {
  spec first = (old @strokes).size
  claim @strokes.size == first + signs.size and @strokes[..first] == old @strokes
  claim signals(@strokes, first, signs, number, entry(old @strokes, first, cue_tick))
  claim @strokes.map(stroke => stroke.letter)
    == (old @strokes).map(stroke => stroke.letter) + signs.map(sign => sign.letter)

  var tick = @next_start(cue_tick)
  for sign in signs {
    start = tick + sign.pause
    tick = start + sign.length
    @strokes.push(Stroke {
      letter: sign.letter,
      start,
      end: tick,
      line: number,
      position: sign.position,
    })
  }
}
