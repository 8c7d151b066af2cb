// The duet as text, with a column for each half beat, for trying out replies.
import ./duet { Panel }
import ./glass { Side }
import ./notation { ticks_per_beat }

const ticks_per_bar = 4 * ticks_per_beat
const ticks_per_row = 8 * ticks_per_bar

pub fn draw(panels: [Panel]) -> Text {
  var beats = "", inside = "", outside = "", chimes = "", points = ""
  for tick in 0..duet.length(panels) by ticks_per_bar {
    beats.add("{tick / ticks_per_beat + 1}".pad_end(ticks_per_bar))
  }

  for panel in panels {
    width = panel.end - panel.start
    meetings = panel.meetings().size
    inside.add(lane(panel, :inside))
    outside.add(lane(panel, :outside))
    chimes.add((if meetings == 0 { "" } else { "{meetings}" }).pad_end(width))
    points.add(scorer_mark(panel).pad_end(width))
  }

  lanes = [
    ("beat", beats),
    ("inside", inside),
    ("outside", outside),
    ("chimes", chimes),
    ("point", points),
  ]
  var text = ""
  for from in 0..duet.length(panels) by ticks_per_row {
    for (label, marks) in lanes {
      row = label.pad_end(9) + marks[from..min(from + ticks_per_row, marks.size)]
      text.add("{row.trim_end()}\n")
    }

    text.add("\n")
  }

  text + "{verdict(panels)}\n"
}

fn lane(panel: Panel, side: Side) -> Text {
  width = panel.end - panel.start
  stroke = panel.stroke(side) else return " ".repeat(width)
  (if stroke.start == panel.start { stroke.letter.capital() } else { "" }).pad_end(width, '-')
}

fn scorer_mark(panel: Panel) -> Str {
  if panel.points(:inside) > 0 { return "i" }
  if panel.points(:outside) > 0 { return "o" }
  if panel.meetings().is_empty() { "" } else { "=" }
}

pub fn verdict(panels: [Panel]) -> Text {
  chimes = duet.total_chimes(panels)
  inside = duet.total_points(panels, :inside)
  outside = duet.total_points(panels, :outside)
  outcome = if inside > outside {
    "Inside wins"
  } else if outside > inside {
    "Outside wins"
  } else {
    "A draw"
  }

  points = "Inside {inside.with_commas()}, outside {outside.with_commas()}"
  "{chimes.with_noun("chime", "chimes")}. {points}. {outcome}."
}
