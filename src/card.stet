// Lays the panels out as a safety card, which is one SVG picture.
import markup
import ./briefing
import ./cartoon
import ./chart
import ./duet { Panel }
import ./notation { Script, Tempo }
import ./palette { ink }
import ./progress

const columns = 4
const gap = 12
const margin = 28
const width = 2 * margin + columns * cartoon.width + (columns - 1) * gap
const heading_height = 104
const footer_height = 84

// Passes on the picture a panel at a time.
pub fn draw<E>(script: Script, panels: [Panel], add: fn([u8]) fails E) {
  intro = briefing.draw(script, panels, width - 2 * margin)
  intro_top = heading_height + margin
  grid_top = intro_top + intro.height + margin
  footer_top = grid_top + panels.size.ceil_div(columns) * (cartoon.height + gap) - gap + margin
  height = footer_top + footer_height
  add(
    "<svg xmlns=\"http://www.w3.org/2000/svg\" width=\"{width}\" height=\"{height}\" viewBox=\"0 0 {width} {height}\" {shared_style}>\n"
  )
  add(heading(script.title else "Both Sides of the Glass", script.tempo, height).xml())
  add(placed("briefing", margin, intro_top, intro.drawing).xml())

  for at, snapshot in progress.from_panels(panels) {
    x = margin + at % columns * (cartoon.width + gap)
    y = grid_top + at / columns * (cartoon.height + gap)
    add(placed("panel", x, y, cartoon.draw(snapshot, script)).xml())
  }

  add(footer(panels, footer_top).xml())
  add("\n</svg>\n")
}

const shared_style = `font-family="Helvetica, Arial, sans-serif" text-anchor="middle" fill="none" stroke-linecap="round" stroke-linejoin="round"`

fn placed(class: Str, x: Int, y: Int, drawing: Html) -> Html {
  "\n<g class='{class}' transform='translate({x} {y})'>{drawing}</g>"
}

fn heading(title: Str, tempo: Tempo, card_height: Int) -> Html {
  // No capital is much wider than the font's size.
  font_size = min(44.0, F64(width - 2 * margin) / F64(max(title.char_count(), 1)))
  """
    <defs>{cartoon.backdrop}</defs>
    <rect width="{width}" height="{card_height}" fill="#eef1f4"/>
    <rect width="{width}" height="{heading_height}" fill="{ink}"/>
    <text x="{margin}" y="56" font-size="{font_size}" font-weight="bold" text-anchor="start" fill="#fff">{title}</text>
    <text x="{margin}" y="86" font-size="16" letter-spacing="2" text-anchor="start" fill="#ffd91a">FOR YOUR SAFETY, PLEASE STUDY BOTH SIDES OF THE GLASS · {tempo} BEATS A MINUTE</text>
    """
}

fn footer(panels: [Panel], top: Int) -> Html {
  """
    <rect y="{top}" width="{width}" height="{footer_height}" fill="{ink}"/>
    <text class="verdict" x="{margin}" y="{top + 52}" font-size="28" font-weight="bold" text-anchor="start" fill="#fff">{chart.verdict(panels)}</text>
    <text x="{width - margin}" y="{top + 49}" font-size="16" letter-spacing="2" text-anchor="end" fill="#ff96be">SOME PINKNESS IS NORMAL. DO NOT OPEN THE WINDOW.</text>
    """
}
