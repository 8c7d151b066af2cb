// Draws one numbered panel of the safety card.
import markup
import ./caption
import ./figure { Figure }
import ./glass { Side }
import ./notation { Script }
import ./palette { ink }
import ./progress { Snapshot }
import ./top_strip

pub const width = 380
pub const height = 276

// This leaves two pixels at each side of a cleaner's half.
pub const max_caption_width = width / 2 - 4

// Each half shows a cleaner as the other one sees them, so the inside one has the room behind.
pub const backdrop: Html = """
  <g id="backdrop">
    <rect width="380" height="276" rx="10" fill="#fff"/>
    <rect x="1" y="34" width="189" height="184" fill="#fcefd8"/>
    <rect x="190" y="34" width="189" height="184" fill="#e0f1fc"/>
    <path d="M14 200q-9 -8 -7 -17q7 4 7 17q0 -16 8 -21q3 12 -8 21" fill="#b5d3a8"/>
    <path d="M6 200h16l-3 16h-10z" fill="#e5c3a3"/>
    <path d="M342 55a6 6 0 0 1 3 -11a9 9 0 0 1 17 -1a6 6 0 0 1 4 12z" fill="#fff"/>
    <path d="M10 66l22 -22M12 76l32 -32M346 208l24 -24M358 208l14 -14" stroke="#fff" stroke-width="3"/>
    <path d="M285 34V100" stroke="#b3c9d9" stroke-width="1.5"/>
    <path d="M262 209h46" stroke="#b3c9d9" stroke-width="4"/>
    <path d="M190 34V218" stroke="#9cc3dc" stroke-width="4" stroke-linecap="butt"/>
    <rect width="380" height="276" rx="10" stroke="{ink}" stroke-width="2"/>
  </g>
  """

pub fn draw(snapshot: Snapshot, script: Script) -> Html {
  halves = Side.all.map(side => half(snapshot, side, script))
  """
    <use href="#backdrop"/>
    {top_strip.draw(snapshot)}
    {halves}
    """
}

fn half(snapshot: Snapshot, side: Side, script: Script) -> Html {
  cleaner = Figure {
    side,
    letter: snapshot.panel.stroke(side)?.letter,
    came_from: snapshot.previous?.stroke(side)?.letter,
    partner: snapshot.panel.stroke(side.other())?.letter,
    meetings: snapshot.panel.meetings(),
    blush: snapshot.blush,
  }

  words: Html = if snapshot.panel.stroke(side) is some(stroke) {
    caption.draw(side, stroke, script, max_caption_width)
  } else {
    ""
  }

  """
    <g class="{side.name}" transform="translate({if side == :inside { 95 } else { 285 }} 126)">{cleaner.draw()}{words}</g>
    """
}
