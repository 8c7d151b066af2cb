// What a reply would add to the totals. It makes no panels, since millions of replies are tried.
part of duet

// A mirror is a time that both blades meet at once.
pub data Gain { wins: Int = 0, gives: Int = 0, chimes: Int = 0, mirrors: Int = 0 }

// It makes no difference which of the two letters is on the inside.
const meeting_counts: List<List<Size>> =
  Letter.all.map(one => Letter.all.map(other => glass.shared_spots(one, other).size))

// The reply's strokes all come `delay` ticks later than they say.
pub fn forecast(partner: [Stroke], reply: [Stroke], delay: Size) -> Gain {
  var gain = Gain {}, partner_done = 0, reply_done = 0
  while partner.get(partner_done) is some(theirs) and reply.get(reply_done) is some(own) {
    (start, end) = (own.start + delay, own.end + delay)
    if theirs.start < end and start < theirs.end {
      meetings = meeting_counts[Int(theirs.letter)][Int(own.letter)]
      gain.chimes += meetings
      gain.mirrors += meetings / 2
      if start > theirs.start { gain.wins += meetings }
      if theirs.start > start { gain.gives += meetings }
    }

    if theirs.end <= end { partner_done += 1 }
    if end <= theirs.end { reply_done += 1 }
  }

  gain
}
