// The top of the safety card: what the cleaners say, and a key to the panels.
import markup
import ./duet { Panel }
import ./figure
import ./glass { Side }
import ./notation { Script }
import ./palette { ink, pale_ink }
import ./semaphore { Direction }

pub data Briefing { drawing: Html, height: Int }

const row_height = 26
const row_chars = 52
const key_height = 216

pub fn draw(script: Script, panels: [Panel], width: Int) -> Briefing {
  first_panels = first_panels_of(script, panels)
  var rows = List<Html>(), y = 10
  for number, line in script.lines {
    for at, words in wrap(line.text) {
      y += row_height
      if at == 0 { rows.push(speaker(line.side, first_panels[number], y)) }
      rows.push("""
        <text x="170" y="{y}" font-family="monospace" font-size="18" text-anchor="start" fill="{ink}">{words}</text>
        """)
    }
  }

  height = max(y + 24, key_height)
  drawing: Html = """
    <rect width="{width}" height="{height}" rx="10" fill="#fff" stroke="{ink}" stroke-width="2"/>
    {rows}
    <g transform="translate({width - 764} 0)">{key()}</g>
    """
  Briefing { drawing, height }
}

// The number of the panel in which each line begins.
fn first_panels_of(script: Script, panels: [Panel]) -> List<Int> {
  var numbers = List.filled(script.lines.size, 0)
  for at, panel in reverse panels {
    for side in Side.all {
      if panel.stroke(side) is some(stroke) { numbers[stroke.line] = at + 1 }
    }
  }

  numbers
}

fn speaker(side: Side, first_panel: Int, y: Int) -> Html {
  """
    <text x="56" y="{y}" font-size="15" font-weight="bold" text-anchor="end" fill="{pale_ink}">{first_panel}</text>
    <text x="72" y="{y}" font-size="15" font-weight="bold" text-anchor="start" fill="{figure.blade_color(side)}">{side.name.upper_ascii()}</text>
    """
}

// Breaks between words where it can.
fn wrap(text: [Char]) -> List<Text> {
  var rows = List<Text>(), from = 0
  while text.size - from > row_chars {
    space = text[from..=from + row_chars].find_last_where(char => char == ' ')
    rows.push(Text.from_chars(text[from..from + (space else row_chars)]))
    from += if space is some(at) { at + 1 } else { row_chars }
  }

  rows.push(Text.from_chars(text[from..]))
  rows
}

fn key() -> Html {
  rings = Side.all.map(note_ring)
  """
    {rings}
    <g font-size="15" text-anchor="start" fill="{ink}">
      <text x="460" y="52">Each cleaner is seen from the front.</text>
      <text x="460" y="94">The arm has just moved this way.</text>
      <text x="460" y="136">The partner's blade, through the glass.</text>
      <text x="460" y="178">A chime. The second to arrive scores.</text>
    </g>
    <circle cx="426" cy="47" r="13" stroke="{ink}" stroke-width="1.3"/>
    <path d="M421 44v.1M431 44v.1M422 52h8" stroke="{ink}" stroke-width="2"/>
    <g transform="translate(426 146)">{figure.arrow(248, 294, 60.0)}</g>
    {figure.dot((418.0, 131.0), 5, figure.blade_color(:inside))}
    {figure.dot((434.0, 131.0), 5, figure.blade_color(:outside))}
    {figure.star((426.0, 173.0))}
    """
}

// The note under each direction of one cleaner's arms, as the panels show them.
fn note_ring(side: Side) -> Html {
  notes = Direction.all.map(direction => note_label(side, direction))
  """
    <g transform="translate({if side == :inside { 100 } else { 290 }} 108)" font-size="14" font-weight="bold">
      <circle r="68" stroke="#d5dce3" stroke-width="2"/>
      <text y="5" fill="{figure.blade_color(side)}">{side.name.upper_ascii()}</text>
      {notes}
    </g>
    """
}

fn note_label(side: Side, direction: Direction) -> Html {
  (x, y) = figure.toward(direction, 68.0)
  """
    {figure.dot((x, y), 16, figure.blade_color(side))}
    <text x="{figure.number(x)}" y="{figure.number(y + 5.0)}" fill="#fff">{glass.spot_under(side, direction).note()}</text>
    """
}
