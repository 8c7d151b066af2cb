// What the totals should be, from every pair of strokes and the directions of their arms. It knows
// nothing of panels or spots, and the totals are proved against it.
part of duet

spec type Total = chimes | points(Side)

spec fn earned(inside: [Stroke], outside: [Stroke], total: Total) -> Int {
  opaque
  inside.sum(one => outside.sum(other => earned_by(one, other, total)))
}

spec fn overlap(one: Stroke, other: Stroke) -> Bool {
  one.start < other.end and other.start < one.end
}

spec fn earned_by(inside: Stroke, outside: Stroke, total: Total) -> Int {
  opaque

  claim overlap(inside, outside) or result == 0

  counts = match total {
    :chimes => true
    :points(:inside) => inside.start > outside.start
    :points(:outside) => outside.start > inside.start
  }

  if overlap(inside, outside) and counts {
    blades_meeting(inside.letter, outside.letter)
  } else {
    0
  }
}

spec fn blades_meeting(one: Letter, other: Letter) -> Int {
  opaque
  facing(one.right_arm, other.right_arm)
    + facing(one.right_arm, other.left_arm)
    + facing(one.left_arm, other.right_arm)
    + facing(one.left_arm, other.left_arm)
}

// 1 if two arms on opposite sides of the glass point at the same place.
spec fn facing(one: Direction, other: Direction) -> Int {
  if one.upward == other.upward and one.rightward == -other.rightward { 1 } else { 0 }
}

spec fn shown_in(panel: Panel, total: Total) -> Int {
  opaque

  claim if panel.inside is none or panel.outside is none { result == 0 }
  claim if panel.inside is some(one) and panel.outside is some(other) and overlap(one, other) {
    result == earned_by(one, other, total)
  }

  match total {
    :chimes => panel.meetings().size
    :points(side) => panel.points(side)
  }
}

spec fn in_order(strokes: [Stroke]) -> Bool {
  every later in 0..strokes.size {
    every earlier in 0..later { strokes[earlier].end <= strokes[later].start }
  }
}

// Of the two strokes that come next, one that ends first can meet nothing after the other.
proof fn set_aside_first_to_end(inside: [Stroke], outside: [Stroke]) {
  require in_order(inside), in_order(outside)
  claim every total: Total {
    earned(inside, outside, total) == match (inside.first(), outside.first()) {
      (some(one), some(other)) => earned_by(one, other, total) + earned(
        if one.end <= other.end { inside[1..] } else { inside },
        if other.end <= one.end { outside[1..] } else { outside },
        total,
      )
      else => 0
    }
  }
}
