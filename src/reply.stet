// Tries each entry of a word list at each opening in a draft, and ranks the tries that chime.
import parallel
import ./duet { Gain }
import ./notation { Draft, Opening }
import ./semaphore { Letter }
import ./timing { Stroke }

// What counts for most in the ranking.
pub type Aim = points | mirrors

pub data Suggestion {
  words: Text,
  letters: List<Letter>,
  number: Size,  // Where its words come among those that are tried.
  opening: Opening,
  gain: Gain,
}

// The tick at which a reply would begin, if it cut in at this opening.
data Landing { opening: Opening, start: Size }

// All that a reply can meet is the last line, since the partner's earlier ones are over by then.
type Target { strokes: List<Stroke>, landings: List<Landing> }
  claim duet.in_order(@strokes)

// The best try for each spelling, with the best of all first.
pub fn suggest(draft: Draft, entries: [Text], aim: Aim) -> List<Suggestion> {
  target = target_in(draft)
  tried = entries.flat_map(wordings)
  found = parallel.filled_by(tried.size, number => best_try(target, tried[number], number, aim))
  rank_by_spelling(found, aim)
}

fn rank_by_spelling(tries: [Suggestion?], aim: Aim) -> List<Suggestion> {
  // They're tries, in order of rank, and no two have the same letters.
  claim every kept in result { tries.has(kept) }
  claim every later in 0..result.size {
    every earlier in 0..later {
      result[earlier].rank(aim) <= result[later].rank(aim)
        and result[earlier].letters != result[later].letters
    }
  }

  // A try is only left out for one that has its letters, and ranks at least as high.
  claim every each in tries {
    if each is some(found) {
      any kept in result {
        kept.letters == found.letters and kept.rank(aim) <= found.rank(aim)
      }
    }
  }

  var best = Map<List<Letter>, Suggestion>()
  for at, each in tries {
    invariant every letters, kept in best { kept.letters == letters and tries.has(kept) }
    invariant every done in tries[..at] {
      if done is some(found) {
        best.get(found.letters) is some(kept) and kept.rank(aim) <= found.rank(aim)
      }
    }

    found = each else continue
    if best.get(found.letters) is some(rival) and rival.rank(aim) <= found.rank(aim) { continue }
    best[found.letters] = found
  }

  best.values().sorted_by(suggestion => suggestion.rank(aim))
}

// An entry is tried as written, and then hurried.
fn wordings(entry: Text) -> List<Text> {
  if entry.has('(') { [entry] } else { [entry, "({entry})"] }
}

// The lower of two ranks is the better.
fn Suggestion.rank(self, aim: Aim) -> ((Int, Int, Int), Int, Int) {
  (rank_of(@gain, aim), @letters.size, @number)
}

fn rank_of(gain: Gain, aim: Aim) -> (Int, Int, Int) {
  lead = gain.wins - gain.gives
  match aim {
    :points => (-lead, -gain.mirrors, -gain.chimes)
    :mirrors => (-gain.mirrors, -lead, -gain.chimes)
  }
}

fn target_in(draft: Draft) -> Target {
  line = draft.last_line()
  parts = timing.schedule(draft.script)
  strokes = parts.of(line.side).strokes.last_items(line.signs.size)
  landings = draft.openings().map(opening => Landing {
    opening,
    start: parts.of(line.side.other()).next_start(timing.tick_for(opening.cue, strokes)),
  })

  Target { strokes, landings }
}

// Of the openings that do equally well for these words, it takes the earliest.
fn best_try(target: Target, words: Str, number: Size, aim: Aim) -> Suggestion? {
  signs = notation.signs_of(words) else panic("a word list has only usable entries")
  reply = timing.solo(signs)
  length = reply.strokes[reply.strokes.size - 1].end
  var best: (Opening, Gain)? = none
  for at, landing in target.landings {
    cued = landing.opening.cue.sign

    // A reply that fits inside a held letter gains just what it did at the opening before.
    if target.landings.get(at - 1)?.opening.cue.sign == cued
        and landing.start + length <= target.strokes[cued].end {
      continue
    }

    gain = duet.forecast(target.strokes[cued..], reply.strokes, landing.start)
    if gain.chimes == 0 { continue }
    if best is some((_, rival)) and rank_of(rival, aim) <= rank_of(gain, aim) { continue }
    best = (landing.opening, gain)
  }

  (opening, gain) = try best
  Suggestion { words, letters: signs.map(sign => sign.letter), number, opening, gain }
}

// Each suggestion is written as a comment and two lines of a script.
pub fn listing(draft: Draft, suggestions: [Suggestion]) -> Text {
  if suggestions.is_empty() { return "No reply chimes.\n" }

  var text = ""
  for index, suggestion in suggestions {
    Gain { wins, gives, chimes, mirrors } = suggestion.gain
    if index > 0 { text.add("\n") }
    text.add("# {index + 1}. Wins {wins}, gives {gives}, chimes {chimes}, mirrors {mirrors}.\n")
    text.add("{draft.cued_row(suggestion.opening).trim()}\n")
    text.add("{draft.reply_row(suggestion.words)}\n")
  }

  text
}
