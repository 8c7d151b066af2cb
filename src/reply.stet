// Tries each entry of a word list at each opening in a draft, and ranks the tries that chime.
import parallel
import ./duet { ExactGain, Gain }
import ./notation { Draft, Opening }
import ./semaphore { Letter }
import ./timing { Part, Stroke }

// What counts for most in the ranking.
pub type Aim = points | mirrors

pub data Suggestion {
  words: Text,
  letters: List<Letter>,
  order_tried: Size,  // Where its words come among those that are tried, which settles a tie.
  opening: Opening,
  gain: Gain,
}

// The tick at which a reply would begin, if it cut in at this opening, and how many of the line's
// strokes are over by then. For a replier who's still signalling, that may be far past the cue.
data Landing { opening: Opening, start: Size, missed: Size }

// All that a reply can meet is the last line, since the partner's earlier ones are over by then.
type Target { strokes: List<Stroke>, landings: List<Landing> }
  claim timing.in_order(@strokes)
  claim every landing in @landings {
    landing.missed <= @strokes.size
      and every stroke in @strokes[..landing.missed] { stroke.end <= landing.start }
  }

// The best try for each spelling, with the best of all first.
pub fn suggest(draft: Draft, entries: [Text], aim: Aim) -> List<Suggestion> {
  target = target_in(draft)
  tried = entries.flat_map(wordings)
  found = parallel.filled_by(tried.size, at => best_try(target, tried[at], at, aim))
  rank_by_spelling(found, aim)
}

fn rank_by_spelling(tries: [Suggestion?], aim: Aim) -> List<Suggestion> {
  // They're tries, in order of rank, and no two have the same letters.
  claim every kept in result { tries.has(kept) }
  claim every later in 0..result.size {
    every earlier in 0..later {
      result[earlier].rank(aim) <= result[later].rank(aim)
        and result[earlier].letters != result[later].letters
    }
  }

  // A try is only left out for one that has its letters, and ranks at least as high.
  claim every each in tries {
    if each is some(found) {
      any kept in result {
        kept.letters == found.letters and kept.rank(aim) <= found.rank(aim)
      }
    }
  }

  var best = Map<List<Letter>, Suggestion>()
  for at, each in tries {
    invariant every letters, kept in best { kept.letters == letters and tries.has(kept) }
    invariant every done in tries[..at] {
      if done is some(found) {
        best.get(found.letters) is some(kept) and kept.rank(aim) <= found.rank(aim)
      }
    }

    found = each else continue
    if best.get(found.letters) is some(rival) and rival.rank(aim) <= found.rank(aim) { continue }
    best[found.letters] = found
  }

  best.values().sorted_by(suggestion => suggestion.rank(aim))
}

// An entry is tried as written, and then hurried.
fn wordings(entry: Text) -> List<Text> {
  if entry.has('(') { [entry] } else { [entry, "({entry})"] }
}

// Ranks are compared a field at a time, and the lower is the better.
data Rank { gain: GainRank, letter_count: Int, order_tried: Int }

// These counts are negated, since more of each is better. The aim is the lead in points or the
// mirrors, and the runner-up is the other of those two.
data GainRank { aim: Int, runner_up: Int, chimes: Int }

Rank is Ordered
GainRank is Ordered

fn Suggestion.rank(self, aim: Aim) -> Rank {
  Rank { gain: rank_of(@gain, aim), letter_count: @letters.size, order_tried: @order_tried }
}

fn rank_of(gain: Gain, aim: Aim) -> GainRank {
  lead = gain.wins - gain.gives
  match aim {
    :points => GainRank { aim: -lead, runner_up: -gain.mirrors, chimes: -gain.chimes }
    :mirrors => GainRank { aim: -gain.mirrors, runner_up: -lead, chimes: -gain.chimes }
  }
}

fn target_in(draft: Draft) -> Target {
  line = draft.last_line()
  parts = timing.schedule(draft.script)
  strokes = parts.of(line.side).strokes.last_items(line.signs.size)
  landings = draft.openings().map(opening => {
    start = parts.of(line.side.other()).next_start(timing.tick_for(opening.cue, strokes))
    Landing { opening, start, missed: strokes.partition_point(stroke => stroke.end <= start) }
  })

  Target { strokes, landings }
}

fn best_try(target: Target, words: Str, order_tried: Size, aim: Aim) -> Suggestion? {
  signs = notation.signs_of(words) else panic("a word list has only usable entries")
  (at, gain) = try best_landing(target, timing.solo(signs), aim)
  letters = signs.map(sign => sign.letter)
  Suggestion { words, letters, order_tried, opening: target.landings[at].opening, gain }
}

// What the reply would gain at one of the landings, against the whole line.
spec fn Target.true_gain_at(self, at: Int, reply: Part) -> ExactGain {
  landing = @landings.get(at) else return duet.true_gain([], [], 0)
  duet.true_gain(@strokes, reply.strokes, landing.start)
}

// A shortcut, only for speed. While the replier is still signalling a long line of their own, every
// cue lands at the tick where they come free, and one forecast does for them all.
fn Target.starts_as_before(self, at: Size) -> Bool {
  claim every reply: Part {
    if result { @gains_as_before(at, reply) }
  }

  @landings.get(at - 1) is some(before) and before.start == @landings[at].start
}

// Another shortcut for speed. A long hold has a landing for each ~, and a reply that fits inside
// the hold gains the same at all of them.
fn Target.stays_inside_hold(self, at: Size, reply: Part) -> Bool {
  claim if result { @gains_as_before(at, reply) }

  before = @landings.get(at - 1) else return false
  landing = @landings[at]
  ahead = @strokes[landing.missed..]
  fits_both_times = before.missed == landing.missed
    and ahead.first() is some(held)
    and duet.fits_inside(held, reply.strokes, landing.start)
    and duet.fits_inside(held, reply.strokes, before.start)
  if not fits_both_times { return false }

  proof duet.nothing_from_missed_strokes(@strokes, landing.missed, reply.strokes, before.start)
  proof duet.nothing_from_missed_strokes(@strokes, landing.missed, reply.strokes, landing.start)
  proof duet.no_change_in_a_hold(ahead, reply.strokes, before.start, landing.start)
  true
}

// The landing before this one wins a tie, so then this one can be skipped.
spec fn Target.gains_as_before(self, at: Int, reply: Part) -> Bool {
  at > 0 and @true_gain_at(at, reply) == @true_gain_at(at - 1, reply)
}

fn best_landing(target: Target, reply: Part, aim: Aim) -> (Size, Gain)? {
  claim if result is some((at, gain)) {
    at < target.landings.size
      and gain.exact() == target.true_gain_at(at, reply)
      and gain.chimes != 0
  }

  // No landing that chimes does better, and no earlier one does as well.
  claim every other in 0..target.landings.size {
    cannot_improve_on(result, other, target.true_gain_at(other, reply), aim)
  }

  var best: (Size, Gain)? = none
  for at, landing in target.landings {
    invariant if best is some((found, gain)) {
      found < at and gain.exact() == target.true_gain_at(found, reply) and gain.chimes != 0
    }

    invariant every other in 0..at {
      cannot_improve_on(best, other, target.true_gain_at(other, reply), aim)
    }

    if target.starts_as_before(at) or target.stays_inside_hold(at, reply) { continue }

    proof duet.nothing_from_missed_strokes(
      target.strokes, landing.missed, reply.strokes, landing.start,
    )
    gain = duet.forecast(target.strokes[landing.missed..], reply.strokes, landing.start)
    if gain.chimes == 0 { continue }
    if best is some((_, rival)) and rank_of(rival, aim) <= rank_of(gain, aim) { continue }
    best = (at, gain)
  }

  best
}

// The try at landing `at` has no chime, or `best` beats it, or ties with it and lands no later.
spec fn cannot_improve_on(best: (Size, Gain)?, at: Int, gain: ExactGain, aim: Aim) -> Bool {
  gain.chimes == 0
    or (best is some((best_at, best_gain))
      and (beats(best_gain.exact(), gain, aim)
        or (best_at <= at and not beats(gain, best_gain.exact(), aim))))
}

spec fn beats(one: ExactGain, other: ExactGain, aim: Aim) -> Bool {
  lead = (one.wins - one.gives) - (other.wins - other.gives)
  mirrors = one.mirrors - other.mirrors
  (first, second) = if aim == :points { (lead, mirrors) } else { (mirrors, lead) }
  first > 0 or (first == 0 and (second > 0 or (second == 0 and one.chimes > other.chimes)))
}

// Each suggestion is written as a comment and two lines of a script.
pub fn listing(draft: Draft, suggestions: [Suggestion]) -> Text {
  if suggestions.is_empty() { return "No reply chimes.\n" }

  var text = ""
  for index, suggestion in suggestions {
    Gain { wins, gives, chimes, mirrors } = suggestion.gain
    if index > 0 { text.add("\n") }
    text.add("# {index + 1}. Wins {wins}, gives {gives}, chimes {chimes}, mirrors {mirrors}.\n")
    text.add("{draft.cued_row(suggestion.opening).trim()}\n")
    text.add("{draft.reply_row(suggestion.words)}\n")
  }

  text
}
