// Draws one numbered panel of the safety card.
import markup
import ./caption
import ./duet { Panel }
import ./figure { Figure }
import ./font
import ./glass { Side }
import ./notation { Script, ticks_per_beat }
import ./palette { ink, pale_ink }
import ./progress { Snapshot }

pub const width = 380
pub const height = 276

// This leaves two pixels at each side of a cleaner's half.
pub const max_caption_width = width / 2 - 4

// Each half shows a cleaner as the other one sees them, so the inside one has the room behind.
pub const backdrop: Html = """
  <g id="backdrop">
    <rect width="380" height="276" rx="10" fill="#fff"/>
    <rect x="1" y="34" width="189" height="184" fill="#fcefd8"/>
    <rect x="190" y="34" width="189" height="184" fill="#e0f1fc"/>
    <path d="M14 200q-9 -8 -7 -17q7 4 7 17q0 -16 8 -21q3 12 -8 21" fill="#b5d3a8"/>
    <path d="M6 200h16l-3 16h-10z" fill="#e5c3a3"/>
    <path d="M342 55a6 6 0 0 1 3 -11a9 9 0 0 1 17 -1a6 6 0 0 1 4 12z" fill="#fff"/>
    <path d="M10 66l22 -22M12 76l32 -32M346 208l24 -24M358 208l14 -14" stroke="#fff" stroke-width="3"/>
    <path d="M285 34V100" stroke="#b3c9d9" stroke-width="1.5"/>
    <path d="M262 209h46" stroke="#b3c9d9" stroke-width="4"/>
    <path d="M190 34V218" stroke="#9cc3dc" stroke-width="4" stroke-linecap="butt"/>
    <rect width="380" height="276" rx="10" stroke="{ink}" stroke-width="2"/>
  </g>
  """

pub fn draw(snapshot: Snapshot, script: Script) -> Html {
  halves = Side.all.map(side => half(snapshot, side, script))
  beats = "beat {beat_at(snapshot.panel.start)} to {beat_at(snapshot.panel.end)}"
  tally = "{snapshot.tally.inside} : {snapshot.tally.outside}"
  layout = if snapshot.panel.meetings().is_empty() {
    usual_layout
  } else {
    layout_with_banner(beats, tally)
  }

  """
    <use href="#backdrop"/>
    <path d="M0 10Q0 0 10 0H50V34H0Z" fill="{ink}"/>
    <text class="number" x="25" y="24" font-size="{if snapshot.number < 1000 { 19 } else { 12 }}" font-weight="bold" fill="#fff">{snapshot.number}</text>
    <text class="beat" x="{beats_left}" y="22" font-size="{layout.font_size}" text-anchor="start" fill="{pale_ink}">{beats}</text>
    {banner(snapshot.panel, layout)}
    <text class="tally" x="{tally_right}" y="23" font-size="{layout.tally_size}" font-weight="bold" text-anchor="end" fill="{pale_ink}"><tspan fill="{figure.blade_color(:inside)}">{snapshot.tally.inside}</tspan> : <tspan fill="{figure.blade_color(:outside)}">{snapshot.tally.outside}</tspan></text>
    {halves}
    """
}

// The first beat is number 1.
fn beat_at(tick: Size) -> Text {
  "{tick / ticks_per_beat + 1}{if tick % ticks_per_beat == 0 { "" } else { "½" }}"
}

// The top of a panel has the beats, the banner and the tally, from left to right.
const beats_left = 60
const tally_right = 368

data Layout {
  font_size: Int,  // Of the beats and the banner.
  tally_size: Int,
  banner_middle: Int,
  banner_reach: Int,  // Half its width.
}

const usual_layout = Layout { font_size: 13, tally_size: 16, banner_middle: 247, banner_reach: 53 }

// The least space on each side of a banner that has had to move.
const banner_gap = 8

// If the beats or the tally would run into the banner, it's narrowed and put halfway between them.
// The type then shrinks as far as it has to, beginning with the tally's.
fn layout_with_banner(beats: Str, tally: Str) -> Layout {
  Layout { font_size, tally_size, banner_middle, banner_reach } = usual_layout
  (left, right) = space_between(beats, font_size, tally, tally_size)
  if left <= banner_middle - banner_reach and banner_middle + banner_reach <= right {
    return usual_layout
  }

  for size in reverse 11..=tally_size {
    small = min(size, font_size)
    (from, to) = space_between(beats, small, tally, size)
    reach = 7 * small / 2  // A banner's words are under six times as wide as their size.
    if to - from >= 2 * (reach + banner_gap) {
      return Layout {
        font_size: small,
        tally_size: size,
        banner_middle: (from + to) / 2,
        banner_reach: reach,
      }
    }
  }

  panic("a duet that can be saved has at most six digits in each number")
}

// Where the beats end and the tally begins, rounded toward each other.
fn space_between(beats: Str, beats_size: Int, tally: Str, tally_size: Int) -> (Int, Int) {
  (
    beats_left + font.width(beats, :regular, beats_size).ceil_div(1000),
    tally_right - font.width(tally, :bold, tally_size).ceil_div(1000),
  )
}

fn banner(panel: Panel, layout: Layout) -> Html {
  if panel.meetings().is_empty() { return "" }
  words = if Side.all.first_where(side => panel.points(side) > 0) is some(side) {
    "{side.name.upper_ascii()} +{panel.points(side)}"
  } else {
    "DEAD HEAT"
  }

  """
    <rect x="{layout.banner_middle - layout.banner_reach}" y="7" width="{2 * layout.banner_reach}" height="21" rx="10.5" fill="#ffd91a"/>
    <text class="point" x="{layout.banner_middle}" y="22" font-size="{layout.font_size}" font-weight="bold" fill="{ink}">{words}</text>
    """
}

fn half(snapshot: Snapshot, side: Side, script: Script) -> Html {
  cleaner = Figure {
    side,
    letter: snapshot.panel.stroke(side)?.letter,
    came_from: snapshot.previous?.stroke(side)?.letter,
    partner: snapshot.panel.stroke(side.other())?.letter,
    meetings: snapshot.panel.meetings(),
    blush: snapshot.blush,
  }

  words: Html = if snapshot.panel.stroke(side) is some(stroke) {
    caption.draw(side, stroke, script, max_caption_width)
  } else {
    ""
  }

  """
    <g class="{side.name}" transform="translate({if side == :inside { 95 } else { 285 }} 126)">{cleaner.draw()}{words}</g>
    """
}
