import ./banter { Turn }
import ./glass { Side }

// A try, as the whole script that it makes.
data Played { script: Text, gain: Gain }

fn suggested(source: Str, entries: [Text], aim: Aim = :points) -> List<Played> {
  draft = notation.parse_draft(source)
  suggest(draft, entries, aim)
    .map(found => Played { script: draft.with_reply(found.opening, found.words), gain: found.gain })
}

fn scripts(source: Str, entries: [Text]) -> List<Text> {
  suggested(source, entries).map(played => copy played.script)
}

test "a try that loses points is suggested, and one with no chime isn't" {
  expect suggested("in: /(aau)", ["(u~)"]) == [
    Played { script: "in: /(aau)\nout: (u~)\n", gain: Gain { gives: 2, chimes: 2, mirrors: 1 } },
  ]
  expect scripts("in: /hi", ["hi"]) == []
}

test "a tie goes to the fewest letters, the earliest entry, as written, and the earliest slash" {
  expect scripts("in: u~", ["uh", "ub", "U!", "u"])
    == ["in: /u~\nout: U!\n", "in: /u~\nout: uh\n", "in: /u~\nout: ub\n"]
}

test "a reply that's still resting lands late, whichever slash cues it" {
  // Outside is free at tick 10, and the U lands at 7, 9 or 11.
  expect scripts("out: /a~~~\nin: bbbu", ["u"]) == []
  expect scripts("out: /a~~~\nin: bbbbu", ["u"]) == ["out: /a~~~\nin: /bbbbu\nout: u\n"]
  expect scripts("out: /a~~~\nin: bbbbbu", ["u"]) == ["out: /a~~~\nin: bbbbb/u\nout: u\n"]
}

// The rest is a slow model of the search that README.md describes. It writes out each try, and
// plays all of it.

fn totals(script: Str, replier: Side) -> Gain {
  panels = banter.panels_of(script)
  Gain {
    wins: duet.total_points(panels, replier),
    gives: duet.total_points(panels, replier.other()),
    chimes: duet.total_chimes(panels),
    mirrors: panels.count(panel => panel.meetings().size == 2),
  }
}

fn with_each_slash(words: Str) -> List<Text> {
  if words.has('/') { return [words] }

  var cued = List<Text>(), is_holding = false
  for at, byte in words.bytes {
    is_holding = byte.is_letter() or (is_holding and byte != ' ')
    if byte.is_letter() or (byte == '~' and is_holding) { cued.push("{words[..at]}/{words[at..]}") }
  }

  cued
}

data Try { played: Played, spelling: List<u8> }

fn every_try(earlier: Str, speaker: Side, words: Str, entries: [Text]) -> List<Try> {
  (label, reply_label) = if speaker == :inside { ("in", "out") } else { ("out", "in") }
  before = totals("{earlier}{label}: {words.replace("/", "")}", speaker.other())
  var tries = List<Try>()
  for entry in entries {
    spelling = entry.lower_ascii().bytes.filter(byte => byte.is_letter())
    for is_hurried in [false, true] {
      if is_hurried and entry.contains(")") { continue }
      reply = if is_hurried { "({entry})" } else { copy entry }
      for cued in with_each_slash(words) {
        script = "{earlier}{label}: {cued}\n{reply_label}: {reply}\n"
        after = totals(script, speaker.other())
        gain = Gain {
          wins: after.wins - before.wins,
          gives: after.gives - before.gives,
          chimes: after.chimes - before.chimes,
          mirrors: after.mirrors - before.mirrors,
        }

        tries.push(Try { played: Played { script, gain }, spelling })
      }
    }
  }

  tries
}

// Each sort is stable, so the last has the most say, and the order of the tries settles any tie.
fn best_first(tries: [Try], aim: Aim) -> List<Played> {
  var ranked = tries.filter(each => each.played.gain.chimes > 0)
  ranked.sort_by(each => each.spelling.size)
  ranked.sort_by(each => -each.played.gain.chimes)
  ranked.sort_by(each => -each.played.gain.mirrors)
  ranked.sort_by(each => each.played.gain.gives - each.played.gain.wins)
  if aim == :mirrors { ranked.sort_by(each => -each.played.gain.mirrors) }

  var kept = List<Try>()
  for each in ranked {
    if kept.all(better => better.spelling != each.spelling) { kept.push(each) }
  }

  kept.map(each => copy each.played)
}

// There are few letters, so that tries often meet, tie and share a spelling.
table Syllable | text: Str {
  u            | "u"
  loud_u       | "U!"
  m            | "m"
  s            | "s"
  t            | "t"
  held         | "m,~"
  long         | "u~~~~~~"
  hurried      | "(s)"
  hurried_hold | "(u~~~~~)"
  after_gap    | " u"
  after_pause  | " ~s"
}

type Phrase = List<Syllable> where 1 <= it.size <= 5
type Turns = List<Turn> where it.size <= 3
type Phrases = List<Phrase> where it.size <= 8

fn written(phrase: Phrase) -> Text { copy phrase.map(syllable => syllable.text).join("").trim() }

test "the suggestions are the best of every try, as `play` scores them" (
  turns: Turns,
  busy_with: Phrase?,
  speaker: Side,
  last: Phrase,
  cut: u8,
  phrases: Phrases,
) {
  (label, reply_label) = if speaker == :inside { ("in", "out") } else { ("out", "in") }
  var earlier = banter.script_of(turns), words = written(last)
  if busy_with is some(phrase) { earlier.add("{reply_label}: /{written(phrase)}\n") }
  if each(false, true) { words.insert(Int(cut) % (words.size + 1), "/") }

  entries = phrases.map(written)
  tries = every_try(earlier, speaker, words, entries)
  for aim in Aim.all {
    expect suggested("{earlier}{label}: {words}", entries, aim) == best_first(tries, aim)
  }
}
