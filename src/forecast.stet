// What a reply would add to the totals. It makes no panels, since millions of replies are tried.
part of duet

// A mirror is a time that both blades meet at once.
pub data Gain { wins: Int = 0, gives: Int = 0, chimes: Int = 0, mirrors: Int = 0 }

const meeting_counts: List<List<Size>> =
  Letter.all.map(one => Letter.all.map(other => glass.shared_spots(one, other).size))

spec fn Gain.count(self, total: Total) -> Int {
  match total {
    :chimes => @chimes
    :mirrors => @mirrors
    :points(:inside) => @gives
    :points(:outside) => @wins
  }
}

// It makes no difference who's on which side, so a forecast treats every reply as the outside
// cleaner's.
claim every one: Letter {
  every other: Letter { blades_meeting(one, other) == blades_meeting(other, one) }
}

fn count_meetings(one: Letter, other: Letter) -> Size {
  claim result == blades_meeting(one, other) and result <= 2

  meeting_counts[Int(one)][Int(other)]
}

// The reply's strokes all come `delay` ticks later than they say.
pub fn forecast(partner: [Stroke], reply: [Stroke], delay: Size) -> Gain {
  proved require in_order(partner) and in_order(reply)

  // It's the same count over every pair of letters that a duet's totals are proved to equal.
  claim every total: Total { result.count(total) == earned(partner, reply, total, delay) }

  var gain = Gain {}, partner_done = 0, reply_done = 0
  while partner.get(partner_done) is some(theirs) and reply.get(reply_done) is some(own) {
    invariant every total: Total {
      gain.count(total) + earned(partner[partner_done..], reply[reply_done..], total, delay)
        == earned(partner, reply, total, delay)
    }

    proof set_aside_first_to_end(partner[partner_done..], reply[reply_done..], delay)

    (start, end) = (own.start + delay, own.end + delay)
    if theirs.start < end and start < theirs.end {
      meetings = count_meetings(theirs.letter, own.letter)
      gain.chimes += meetings
      gain.mirrors += meetings / 2
      if start > theirs.start { gain.wins += meetings }
      if theirs.start > start { gain.gives += meetings }
    }

    if theirs.end <= end { partner_done += 1 }
    if end <= theirs.end { reply_done += 1 }
  }

  gain
}
