// Draws one cleaner from the front, in SVG coordinates whose origin is between the shoulders.
import markup
import ./glass { Side, Spot }
import ./palette { ink }
import ./semaphore { Direction, Letter }

pub type Percent = Int where 0 <= it <= 100

// A letter of none is the rest position.
pub data Figure {
  side: Side,
  letter: Letter?,
  came_from: Letter?,  // The pose in the panel before.
  partner: Letter?,
  meetings: List<Spot>,
  blush: Percent,
}

pub fn blade_color(side: Side) -> Str {
  if side == :inside { "#e8690b" } else { "#1467c9" }
}

const ring_radius = 62.0
const shoulder_offset = 12.0

// `outward` is the sign of x on that arm's side of the picture.
table Arm | outward: Int {
  right   | -1
  left    | 1
}

fn Arm.direction(self, letter: Letter?) -> Direction {
  sign = letter else return :down
  if self == :right { sign.right_arm } else { sign.left_arm }
}

pub fn Figure.draw(self) -> Html {
  skin = blend([244, 242, 238], [255, 150, 190], @blush)
  overalls = blend([128, 140, 154], [255, 128, 180], @blush)
  sleeves = blend([44, 54, 68], [226, 36, 122], @blush)
  arms = Arm.all.map(arm => @arm(arm, sleeves, skin))
  "{body(overalls)}{@spots()}{arms}{head(@side, skin)}{@arrows()}"
}

fn body(overalls: Str) -> Html {
  """
    <path d="M-6 34V76M6 34V76" stroke="{overalls}" stroke-width="9"/>
    <rect x="-11" y="-6" width="22" height="44" rx="6" fill="{overalls}"/>
    """
}

fn head(side: Side, skin: Str) -> Html {
  hat: Html = match side {
    :inside => """
      <path d="M-11 -27L-9 -34H9L11 -27Z" fill="{blade_color(side)}"/>
      """
    :outside => """
      <path d="M-13 -26H13V-28H11A11 10 0 0 0 -11 -28H-13Z" fill="{blade_color(side)}"/>
      """
  }

  """
    <circle class="face" cy="-20" r="11" fill="{skin}" stroke="{ink}" stroke-width="1.3"/>
    <path d="M-4 -21.5v.1M4 -21.5v.1" stroke="{ink}" stroke-width="2.6"/>
    <path d="M-3.5 -15h7" stroke="{ink}" stroke-width="1.3"/>
    {hat}
    """
}

// The arm is straight and at its exact semaphore angle. It starts at the shoulder and not at the
// ring's center, so the blade is wide enough to cover the spot from either shoulder.
fn Figure.arm(self, arm: Arm, sleeve: Str, skin: Str) -> Html {
  shoulder = F64(arm.outward) * shoulder_offset
  if @letter is none { return resting_arm(arm, sleeve, skin) }

  direction = arm.direction(@letter)
  reach = ring_radius - shoulder * toward(direction, 1.0).0
  hand = reach - 21.0
  """
    <g class="arm" transform="translate({shoulder} 0) rotate({degrees(direction)})">
      <path d="M4 0H{number(hand)}" stroke="#fff" stroke-width="10"/>
      <path d="M0 0H{number(hand)}" stroke="{sleeve}" stroke-width="7.5"/>
      <path d="M{number(hand)} 0H{number(reach)}" stroke="{blade_color(@side)}" stroke-width="3.5"/>
      <circle cx="{number(hand + 1.0)}" r="4" fill="{skin}" stroke="{sleeve}"/>
      <path d="M{number(reach)} -14v28" stroke="{blade_color(@side)}" stroke-width="5.5"/>
    </g>
    """
}

// At rest the squeegees are crossed in front of the legs, as flags are, and reach no spot.
fn resting_arm(arm: Arm, sleeve: Str, skin: Str) -> Html {
  """
    <g transform="scale({arm.outward} 1)">
      <path d="M12 0L16 13L8 22" stroke="{sleeve}" stroke-width="7.5"/>
      <path d="M8 22L-11 39M-16 33l11 12" stroke="#4d5866" stroke-width="3"/>
      <circle cx="7" cy="23" r="4" fill="{skin}" stroke="{sleeve}"/>
    </g>
    """
}

// A spot is a star if blades meet there, and has the partner's color if only the partner is on it.
fn Figure.spots(self) -> List<Html> {
  Direction.all.map(direction => {
    spot = glass.spot_under(@side, direction)
    place = toward(direction, ring_radius)
    if @meetings.has(spot) { return star(place) }
    is_partners = @partner is some(letter) and glass.touches(@side.other(), letter, spot)
    if is_partners { dot(place, 5, blade_color(@side.other())) } else { dot(place, 2, "#aab6c2") }
  })
}

pub fn dot(place: (F64, F64), radius: Int, color: Str) -> Html {
  """
    <circle cx="{number(place.0)}" cy="{number(place.1)}" r="{radius}" fill="{color}"/>
    """
}

pub fn star(place: (F64, F64)) -> Html {
  corners = List
    .filled_by(20, at => point(polar(F64(at * 18), if at % 2 == 0 { 20.0 } else { 11.0 })))
    .join(" ")
  """
    <polygon class="chime" transform="translate({point(place)})" points="{corners}" fill="#ffd91a" stroke="#b98600" stroke-width="1"/>
    """
}

// An arrow round the ring for each arm that has just moved. If the two would lie on top of each
// other, the left arm's goes further out.
fn Figure.arrows(self) -> List<Html> {
  right = sweep(:right, @came_from, @letter)
  left = sweep(:left, @came_from, @letter)
  is_crowded = [-360, 0, 360].any(turn => {
    max(min(right.0, right.1) + turn, min(left.0, left.1))
      < min(max(right.0, right.1) + turn, max(left.0, left.1))
  })

  [(right, 11.0), (left, if is_crowded { 20.0 } else { 11.0 })]
    .filter(((angles, _)) => angles.0 != angles.1)
    .map(((angles, margin)) => arrow(angles.0, angles.1, ring_radius + margin))
}

// The angles at which an arm's move starts and ends. An arm swings round its own side of the body.
fn sweep(arm: Arm, from: Letter?, to: Letter?) -> (Int, Int) {
  (swing_angle(arm, from), swing_angle(arm, to))
}

// Measures from straight across the body, which no arm ever passes through.
fn swing_angle(arm: Arm, letter: Letter?) -> Int {
  across = if arm == :right { 0 } else { -180 }
  across + (degrees(arm.direction(letter)) - across).floor_mod(360)
}

// Degrees run clockwise from the picture's right.
pub fn arrow(from: Int, to: Int, radius: F64) -> Html {
  turn = F64((to - from).sign())
  (tail, neck, tip) = (F64(from) + 4.0 * turn, F64(to) - 13.0 * turn, F64(to) - 4.0 * turn)
  flags = "{if (neck - tail).abs() > 180.0 { 1 } else { 0 }} {if to > from { 1 } else { 0 }}"
  """
    <path class="arrow" d="M{point(polar(tail, radius))}A{radius} {radius} 0 {flags} {point(polar(neck, radius))}" stroke="#0b8f57" stroke-width="3"/>
    <path d="M{point(polar(tip, radius))}L{point(polar(neck, radius + 5.5))}L{point(polar(neck, radius - 5.5))}Z" fill="#0b8f57"/>
    """
}

// The front view reverses the signaller's left and right. In SVG, angles run clockwise from the
// picture's right.
table degrees(direction: Direction) -> Int {
  :left       => 0
  :low_left   => 45
  :down       => 90
  :low_right  => 135
  :right      => 180
  :high_right => 225
  :up         => 270
  :high_left  => 315
}

pub fn toward(direction: Direction, distance: F64) -> (F64, F64) {
  polar(F64(degrees(direction)), distance)
}

fn polar(angle: F64, distance: F64) -> (F64, F64) {
  (distance * angle.to_radians().cos(), distance * angle.to_radians().sin())
}

pub fn number(value: F64) -> Text { value.to_fixed(1) }

fn point(place: (F64, F64)) -> Text { "{number(place.0)},{number(place.1)}" }

fn blend(from: [Int; 3], to: [Int; 3], amount: Percent) -> Text {
  "#" + List.filled_by(3, at => (from[at] + (to[at] - from[at]) * amount / 100).hex(2)).join("")
}
