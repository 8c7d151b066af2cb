// Decides when each letter lands on the glass, and when it lifts.
import ./notation { Line, Script, ticks_per_beat }
import ./semaphore { Letter }

// A letter's time on the glass, from the tick `start` to just before `end`. `line` and `position`
// find it in the script.
pub data Stroke { letter: Letter, start: Size, end: Size, line: Size, position: Size }
  where start < end

// All of one cleaner's strokes.
pub type Part { pub readonly strokes: List<Stroke> = [] }
  // A cleaner signals one letter at a time.
  claim every later in 0..@strokes.size {
    every earlier in 0..later { @strokes[earlier].end <= @strokes[later].start }
  }

pub data Parts { inside: Part, outside: Part }

// A reply lands this far behind its cue, so that it arrives second.
const reply_lag = 1

pub fn schedule(script: Script) -> Parts {
  var parts = Parts { inside: Part {}, outside: Part {} }
  var cue_tick: Size = 0
  for number, line in script.lines {
    edit part = if line.side == :inside { parts.inside } else { parts.outside }
    first = part.strokes.size
    part.add(line, number, cue_tick)

    strokes = part.strokes[first..]
    cue_tick = if strokes.get(line.cue) is some(cue) {
      cue.start + reply_lag
    } else {
      strokes[strokes.size - 1].end
    }
  }

  parts
}

// A cleaner who's still busy at `cue_tick` finishes, and rests for a beat, before the new line.
fn Part.add(edit self, line: Line, number: Size, cue_tick: Size) {
  var tick = if @strokes.last() is some(last) {
    max(cue_tick, last.end + ticks_per_beat)
  } else {
    cue_tick
  }

  for sign in line.signs {
    start = tick + sign.pause
    tick = start + sign.length
    @strokes.push(Stroke {
      letter: sign.letter,
      start,
      end: tick,
      line: number,
      position: sign.position,
    })
  }
}
