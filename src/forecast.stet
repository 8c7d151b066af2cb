// What a reply would add to the totals. It makes no panels, since millions of replies are tried.
part of duet

// A mirror is a time that both blades meet at once.
pub data Gain { wins: Int = 0, gives: Int = 0, chimes: Int = 0, mirrors: Int = 0 }

const meeting_counts: List<List<Size>> =
  Letter.all.map(one => Letter.all.map(other => glass.shared_spots(one, other).size))

// A gain in a claim, where numbers have no limit.
pub spec data ExactGain { wins: Int, gives: Int, chimes: Int, mirrors: Int }

pub spec fn Gain.exact(self) -> ExactGain {
  ExactGain { wins: @wins, gives: @gives, chimes: @chimes, mirrors: @mirrors }
}

// What a forecast has to come to. This is the same count over every pair of letters that a duet's
// totals are proved to equal.
pub spec fn true_gain(partner: [Stroke], reply: [Stroke], delay: Int) -> ExactGain {
  ExactGain {
    wins: earned(partner, reply, :points(:outside), delay),
    gives: earned(partner, reply, :points(:inside), delay),
    chimes: earned(partner, reply, :chimes, delay),
    mirrors: earned(partner, reply, :mirrors, delay),
  }
}

spec fn Gain.count(self, total: Total) -> Int {
  match total {
    :chimes => @chimes
    :mirrors => @mirrors
    :points(:inside) => @gives
    :points(:outside) => @wins
  }
}

// It makes no difference who's on which side, so a forecast treats every reply as the outside
// cleaner's.
claim every one: Letter {
  every other: Letter { blades_meeting(one, other) == blades_meeting(other, one) }
}

fn count_meetings(one: Letter, other: Letter) -> Size {
  claim result == blades_meeting(one, other) and result <= 2

  meeting_counts[Int(one)][Int(other)]
}

// The reply's strokes all come `delay` ticks later than they say.
pub fn forecast(partner: [Stroke], reply: [Stroke], delay: Size) -> Gain {
  proved require in_order(partner) and in_order(reply)
  claim result.exact() == true_gain(partner, reply, delay)

  var gain = Gain {}, partner_done = 0, reply_done = 0
  while partner.get(partner_done) is some(theirs) and reply.get(reply_done) is some(own) {
    invariant every total: Total {
      gain.count(total) + earned(partner[partner_done..], reply[reply_done..], total, delay)
        == earned(partner, reply, total, delay)
    }

    proof set_aside_first_to_end(partner[partner_done..], reply[reply_done..], delay)

    (start, end) = (own.start + delay, own.end + delay)
    if theirs.start < end and start < theirs.end {
      meetings = count_meetings(theirs.letter, own.letter)
      gain.chimes += meetings
      gain.mirrors += meetings / 2
      if start > theirs.start { gain.wins += meetings }
      if theirs.start > start { gain.gives += meetings }
    }

    if theirs.end <= end { partner_done += 1 }
    if end <= theirs.end { reply_done += 1 }
  }

  proof set_aside_first_to_end(partner[partner_done..], reply[reply_done..], delay)

  gain
}

// So a forecast can begin at the first stroke that the reply isn't too late for.
pub proof fn nothing_from_missed_strokes(
  partner: [Stroke],
  missed: Int,
  reply: [Stroke],
  delay: Size,
) {
  require in_order(partner), in_order(reply)
  require 0 <= missed <= partner.size and every stroke in partner[..missed] { stroke.end <= delay }
  claim true_gain(partner[missed..], reply, delay) == true_gain(partner, reply, delay)

  if missed > 0 {
    nothing_from_missed_strokes(partner, missed - 1, reply, delay)
    set_aside_first_to_end(partner[missed - 1..], reply, delay)
  }
}

// Whether the whole reply comes after this stroke has landed, and before it lifts.
pub fn fits_inside(held: Stroke, reply: [Stroke], delay: Size) -> Bool {
  held.start < delay and (reply.last()?.end else 0) + delay <= held.end
}

pub proof fn no_change_in_a_hold(partner: [Stroke], reply: [Stroke], one: Size, other: Size) {
  require in_order(partner), in_order(reply)
  require partner.first() is some(held)
    and fits_inside(held, reply, one)
    and fits_inside(held, reply, other)
  claim true_gain(partner, reply, one) == true_gain(partner, reply, other)

  earns_alike(partner, reply, :chimes, one, other)
  earns_alike(partner, reply, :mirrors, one, other)
  earns_alike(partner, reply, :points(:inside), one, other)
  earns_alike(partner, reply, :points(:outside), one, other)
}

proof fn earns_alike(partner: [Stroke], reply: [Stroke], total: Total, one: Size, other: Size) {
  require in_order(partner), in_order(reply)
  require partner.first() is some(held)
    and fits_inside(held, reply, one)
    and fits_inside(held, reply, other)
  claim earned(partner, reply, total, one) == earned(partner, reply, total, other)

  set_aside_first_to_end(partner, reply, one)
  set_aside_first_to_end(partner, reply, other)
  if reply.size > 0 {
    prove earned_by(partner[0], reply[0], total, one)
      == earned_by(partner[0], reply[0], total, other)
  }

  if reply.size > 1 { earns_alike(partner, reply[1..], total, one, other) }

  // After the reply's last stroke there's nothing left to earn, at either delay.
  if reply.size == 1 {
    set_aside_first_to_end(partner, reply[1..], other)
    set_aside_first_to_end(partner[1..], reply[1..], one)
    set_aside_first_to_end(partner[1..], reply[1..], other)
  }
}
