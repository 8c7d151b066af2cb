// Reads a drawn figure as someone who faces it would. It uses none of the drawing code.
import ./semaphore { Direction, Letter }
import ./svg { Element }

// Degrees run clockwise from the picture's right. The signaller's right is the picture's left.
pub fn direction_at(degrees: F64) -> Direction {
  if not degrees.is_near((degrees / 45.0).round() * 45.0, 0.5) { panic("it's one of the eight") }
  (x, y) = (degrees.to_radians().cos().round(), degrees.to_radians().sin().round())
  Direction.all.first_where(each => F64(each.rightward) == -x and F64(each.upward) == -y)
    else panic("every eighth of a turn is a direction")
}

pub fn degrees_to(x: F64, y: F64) -> F64 { y.atan2(x).to_degrees() }

// The right arm's direction and the left one's, or nothing for a figure at rest.
pub fn arms(figure: Element) -> List<Direction> {
  figure.all("arm")
    .map(arm => arm.numbers("transform"))
    .sorted_by(transform => transform[0])
    .map(transform => direction_at(transform[2]))
}

pub fn letter(figure: Element) -> Letter? {
  pose = arms(figure)
  if pose.is_empty() { return none }
  Letter.all.first_where(each => pose == [each.right_arm, each.left_arm])
    else panic("the pose is a letter")
}

// The direction in which the partner has to point to reach the same spot.
pub fn mirrored(direction: Direction) -> Direction {
  Direction.all.first_where(each => {
    each.rightward == -direction.rightward and each.upward == direction.upward
  }) else panic("every direction has a mirror image")
}

pub fn stars(figure: Element) -> List<Direction> {
  figure.all("chime").map(star => {
    place = star.numbers("transform")
    direction_at(degrees_to(place[0], place[1]))
  })
}

// The directions of the dots of one color, on the ring round a figure.
pub fn dots(figure: Element, color: Str) -> List<Direction> {
  figure.named("circle").filter(dot => dot.get("fill") == color).map(dot => {
    direction_at(degrees_to(dot.numbers("cx")[0], dot.numbers("cy")[0]))
  })
}

// Each cleaner's own color, which is on their blades and their hat.
pub const orange = "#e8690b"
pub const blue = "#1467c9"
