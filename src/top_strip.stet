// The top of a panel, which has its number, its beats, any banner and the tally, from left to
// right.
import markup
import ./duet { Panel }
import ./figure
import ./font
import ./glass { Side }
import ./notation { ticks_per_beat }
import ./palette { ink, pale_ink }
import ./progress { Snapshot }

const beats_left = 60
const tally_right = 368

pub fn draw(snapshot: Snapshot) -> Html {
  Snapshot { number, panel, tally, .. } = snapshot
  beats = "beat {beat_at(panel.start)} to {beat_at(panel.end)}"
  layout = if panel.meetings().is_empty() {
    usual_layout
  } else {
    layout_with_banner(beats, "{tally.inside} : {tally.outside}")
  }

  """
    <path d="M0 10Q0 0 10 0H50V34H0Z" fill="{ink}"/>
    <text class="number" x="25" y="24" font-size="{if number < 1000 { 19 } else { 12 }}" font-weight="bold" fill="#fff">{number}</text>
    <text class="beat" x="{beats_left}" y="22" font-size="{layout.beats_font_size}" text-anchor="start" fill="{pale_ink}">{beats}</text>
    {banner(panel, layout)}
    <text class="tally" x="{tally_right}" y="23" font-size="{layout.tally_font_size}" font-weight="bold" text-anchor="end" fill="{pale_ink}"><tspan fill="{figure.blade_color(:inside)}">{tally.inside}</tspan> : <tspan fill="{figure.blade_color(:outside)}">{tally.outside}</tspan></text>
    """
}

// The first beat is number 1.
fn beat_at(tick: Size) -> Text {
  "{tick / ticks_per_beat + 1}{if tick % ticks_per_beat == 0 { "" } else { "½" }}"
}

fn banner(panel: Panel, layout: StripLayout) -> Html {
  if panel.meetings().is_empty() { return "" }
  words = if Side.all.first_where(side => panel.points(side) > 0) is some(side) {
    "{side.name.upper_ascii()} +{panel.points(side)}"
  } else {
    "DEAD HEAT"
  }

  """
    <rect x="{layout.banner_left()}" y="7" width="{2 * layout.banner_half_width}" height="21" rx="10.5" fill="#ffd91a"/>
    <text class="point" x="{layout.banner_middle}" y="22" font-size="{layout.banner_font_size}" font-weight="bold" fill="{ink}">{words}</text>
    """
}

data StripLayout {
  beats_font_size: Int,
  banner_font_size: Int,
  tally_font_size: Int,
  banner_middle: Int,
  banner_half_width: Int,
}

fn StripLayout.banner_left(self) -> Int { @banner_middle - @banner_half_width }
fn StripLayout.banner_right(self) -> Int { @banner_middle + @banner_half_width }

const usual_layout = StripLayout {
  beats_font_size: 13,
  banner_font_size: 13,
  tally_font_size: 16,
  banner_middle: 247,
  banner_half_width: 53,
}

const min_font_size = 11

// The least space on each side of a banner that has had to move.
const banner_gap = 8

// If the beats or the tally would run into the banner, it's narrowed and put halfway between them.
// The type then shrinks as far as it has to, beginning with the tally's.
fn layout_with_banner(beats: Str, tally: Str) -> StripLayout {
  if beats_right(beats, usual_layout.beats_font_size) <= usual_layout.banner_left()
      and usual_layout.banner_right() <= tally_left(tally, usual_layout.tally_font_size) {
    return usual_layout
  }

  for tally_font_size in reverse min_font_size..=usual_layout.tally_font_size {
    beats_font_size = min(tally_font_size, usual_layout.beats_font_size)
    banner_font_size = min(tally_font_size, usual_layout.banner_font_size)

    // A banner's words are under six times as wide as their size.
    banner_half_width = 7 * banner_font_size / 2
    (from, to) = (beats_right(beats, beats_font_size), tally_left(tally, tally_font_size))
    if to - from >= 2 * (banner_half_width + banner_gap) {
      return StripLayout {
        beats_font_size,
        banner_font_size,
        tally_font_size,
        banner_middle: (from + to) / 2,
        banner_half_width,
      }
    }
  }

  panic("a duet that can be saved has at most six digits in each number")
}

// This edge and the next are both rounded toward the banner.
fn beats_right(beats: Str, font_size: Int) -> Int {
  beats_left + font.width(beats, :regular, font_size).ceil_div(1000)
}

fn tally_left(tally: Str, font_size: Int) -> Int {
  tally_right - font.width(tally, :bold, font_size).ceil_div(1000)
}
