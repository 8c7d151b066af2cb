// What the totals should be, from every pair of strokes and the directions of their arms. It knows
// nothing of panels or spots, and the totals are proved against it.
part of duet

spec type Total = chimes | mirrors | points(Side)

// The outside strokes all come `delay` ticks later than they say.
spec fn earned(inside: [Stroke], outside: [Stroke], total: Total, delay: Int) -> Int {
  opaque
  inside.sum(one => outside.sum(other => earned_by(one, other, total, delay)))
}

spec fn overlap(one: Stroke, other: Stroke, delay: Int) -> Bool {
  one.start < other.end + delay and other.start + delay < one.end
}

spec fn earned_by(inside: Stroke, outside: Stroke, total: Total, delay: Int) -> Int {
  opaque

  claim overlap(inside, outside, delay) or result == 0

  blades = if overlap(inside, outside, delay) {
    blades_meeting(inside.letter, outside.letter)
  } else {
    0
  }

  match total {
    :chimes => blades
    :mirrors => if blades == 2 { 1 } else { 0 }
    :points(:inside) => if inside.start > outside.start + delay { blades } else { 0 }
    :points(:outside) => if outside.start + delay > inside.start { blades } else { 0 }
  }
}

spec fn blades_meeting(one: Letter, other: Letter) -> Int {
  opaque
  facing(one.right_arm, other.right_arm)
    + facing(one.right_arm, other.left_arm)
    + facing(one.left_arm, other.right_arm)
    + facing(one.left_arm, other.left_arm)
}

// 1 if two arms on opposite sides of the glass point at the same place.
spec fn facing(one: Direction, other: Direction) -> Int {
  if one.upward == other.upward and one.rightward == -other.rightward { 1 } else { 0 }
}

spec fn shown_in(panel: Panel, total: Total) -> Int {
  opaque

  claim if panel.inside is none or panel.outside is none { result == 0 }
  claim if panel.inside is some(one)
      and panel.outside is some(other)
      and overlap(one, other, delay: 0) {
    result == earned_by(one, other, total, delay: 0)
  }

  match total {
    :chimes => panel.meetings().size
    :mirrors => if panel.meetings().size == 2 { 1 } else { 0 }
    :points(side) => panel.points(side)
  }
}

// Of the two strokes that come next, one that ends first can meet nothing after the other.
proof fn set_aside_first_to_end(inside: [Stroke], outside: [Stroke], delay: Int) {
  require in_order(inside), in_order(outside)
  claim every total: Total {
    earned(inside, outside, total, delay) == match (inside.first(), outside.first()) {
      (some(one), some(other)) => earned_by(one, other, total, delay) + earned(
        if one.end <= other.end + delay { inside[1..] } else { inside },
        if other.end + delay <= one.end { outside[1..] } else { outside },
        total,
        delay,
      )
      else => 0
    }
  }
}
