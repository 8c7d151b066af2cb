// Cuts the two parts into panels, in which nobody moves. The picture, the sound and the points are
// all made from these panels.
part forecast, scoring

import ./glass { Side, Spot }
import ./semaphore { Direction, Letter }
import ./timing { Part, Parts, Stroke, in_order }

// The ticks from `start` to just before `end`. A cleaner with no stroke is at rest.
pub data Panel { start: Size, end: Size, inside: Stroke?, outside: Stroke? } where start < end

pub fn Panel.stroke(self, side: Side) -> Stroke? {
  if side == :inside { @inside } else { @outside }
}

// Each of these spots chimes for as long as the panel lasts.
pub fn Panel.meetings(self) -> List<Spot> {
  claim every spot: Spot {
    result.has(spot)
      == (@inside is some(one)
        and @outside is some(other)
        and glass.touches(:inside, one.letter, spot)
        and glass.touches(:outside, other.letter, spot))
  }

  claim result.size <= 2 and (result.size < 2 or result[0] != result[1])

  (some(inside), some(outside)) = (@inside, @outside) else return []
  glass.shared_spots(inside.letter, outside.letter)
}

// Whoever arrived second takes a point for each meeting.
pub fn Panel.points(self, side: Side) -> Size {
  claim result
    == if @stroke(side) is some(own)
        and @stroke(side.other()) is some(partner)
        and own.start > partner.start {
          @meetings().size
        } else {
          0
        }

  (some(own), some(partner)) = (@stroke(side), @stroke(side.other())) else return 0
  if own.start > partner.start { @meetings().size } else { 0 }
}

// The point never goes to the one who was there first, and a dead heat goes to neither.
claim every panel: Panel {
  if panel.inside is some(one) and panel.outside is some(other) {
    (one.start > other.start or panel.points(:inside) == 0)
      and (other.start > one.start or panel.points(:outside) == 0)
  }
}

// Every other chime is somebody's point.
claim every panel: Panel {
  panel.inside?.start == panel.outside?.start
    or panel.points(:inside) + panel.points(:outside) == panel.meetings().size
}

// Nobody scores without a chime, and no chime is worth two points.
claim every panel: Panel {
  panel.points(:inside) + panel.points(:outside) <= panel.meetings().size
}

pub fn total_points(panels: [Panel], side: Side) -> Int { panels.sum(panel => panel.points(side)) }

pub fn total_chimes(panels: [Panel]) -> Int { panels.sum(panel => panel.meetings().size) }

// `shown` is on the glass for all of the panel, or else nothing of the part is, for any of it.
spec fn is_true_to(part: Part, shown: Stroke?, start: Int, end: Int) -> Bool {
  match shown {
    some(stroke) => part.strokes.has(stroke) and stroke.start <= start and end <= stroke.end
    none => every stroke in part.strokes { stroke.end <= start or end <= stroke.start }
  }
}

// Two strokes that overlap get a single panel, so their meeting can't be counted twice.
spec fn is_whole_overlap(panel: Panel) -> Bool {
  if panel.inside is some(one) and panel.outside is some(other) {
    panel.start == max(one.start, other.start) and panel.end == min(one.end, other.end)
  } else {
    true
  }
}

pub fn length(panels: [Panel]) -> Size { panels.last()?.end else 0 }

pub fn cut_into_panels(parts: Parts) -> List<Panel> {
  // The panels follow each other without a gap, until every stroke is over.
  claim every at, panel in result { panel.start == length(result[..at]) }
  claim every stroke in parts.inside.strokes { stroke.end <= length(result) }
  claim every stroke in parts.outside.strokes { stroke.end <= length(result) }
  claim every panel in result {
    is_true_to(parts.inside, panel.inside, panel.start, panel.end)
  }

  claim every panel in result {
    is_true_to(parts.outside, panel.outside, panel.start, panel.end)
  }

  claim every panel in result { is_whole_overlap(panel) }

  // The totals count each meeting between two strokes once.
  claim total_chimes(result)
    == earned(parts.inside.strokes, parts.outside.strokes, :chimes, delay: 0)
  claim result.count(panel => panel.meetings().size == 2)
    == earned(parts.inside.strokes, parts.outside.strokes, :mirrors, delay: 0)
  claim every side: Side {
    total_points(result, side)
      == earned(parts.inside.strokes, parts.outside.strokes, :points(side), delay: 0)
  }

  var panels = List<Panel>(), start: Size = 0
  var inside_done = 0, outside_done = 0
  loop {
    invariant every total: Total {
      panels.sum(panel => shown_in(panel, total)) + earned(
        parts.inside.strokes[inside_done..],
        parts.outside.strokes[outside_done..],
        total,
        delay: 0,
      ) == earned(parts.inside.strokes, parts.outside.strokes, total, delay: 0)
    }

    proof set_aside_first_to_end(
      parts.inside.strokes[inside_done..],
      parts.outside.strokes[outside_done..],
      delay: 0,
    )

    inside = parts.inside.strokes.get(inside_done)
    outside = parts.outside.strokes.get(outside_done)
    end = match (inside, outside) {
      (some(one), some(other)) => min(next_move(one, start), next_move(other, start))
      (some(only), none) | (none, some(only)) => next_move(only, start)
      (none, none) => return panels
    }

    panels.push(Panel {
      start,
      end,
      inside: if_landed(inside, start),
      outside: if_landed(outside, start),
    })

    if inside?.end == end { inside_done += 1 }
    if outside?.end == end { outside_done += 1 }
    start = end
  }
}

// When a stroke that isn't over will next land or lift.
fn next_move(stroke: Stroke, now: Size) -> Size {
  if now < stroke.start { stroke.start } else { stroke.end }
}

fn if_landed(stroke: Stroke?, now: Size) -> Stroke? {
  if stroke is some(next) and next.start <= now { next } else { none }
}
