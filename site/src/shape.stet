// What kind of figure a stroke makes, whatever face it's in.
import math { pi, tau }
import ./drawing { Mark, Role, Stroke }
import ./geometry { Area, Point }
import ./outlines { Outline }

// One mark, or two that meet at both ends, as the lids of an eye or the halves of a head do.
pub data Shape {
  mark_ids: List<Int>,
  area: Area,
  outline: Outline,
  // How far it goes round its own middle, where 1 is once.
  turns: F64,
  is_closed: Bool,
  correction: Role?,
}

// The shapes that the marks make, in the order in which they were begun. Each mark is in one.
pub fn shapes_of(marks: [Mark]) -> List<Shape> {
  var shapes = List<Shape>(), paired = Set<Int>()
  for at, mark in marks {
    if paired.has(mark.id) { continue }
    var shape = Shape.of(mark.stroke, [mark.id], mark.correction)
    for other in marks[at + 1..] {
      if shape.is_closed { break }
      if paired.has(other.id) { continue }
      shape = pair(mark, other) else continue
      paired.add(other.id)
      break
    }

    shapes.push(shape)
  }

  shapes
}

pub fn Shape.of(points: [Point], mark_ids: [Int] = [], correction: Role? = none) -> Shape {
  require not points.is_empty()

  outline = Outline.of([points])
  area = outline.area
  turns = turns_of(points, area)
  gap = distance(points[0], points[points.size - 1])
  is_closed = turns > 0.9 or (turns > 0.75 and gap < 0.6 * area.span())
  Shape { mark_ids, area, outline, turns, is_closed, correction }
}

// Whether it's neither much wider than it's tall, nor much taller than it's wide.
pub fn Shape.is_stout(self) -> Bool { min(@area.width(), @area.height()) >= 0.4 * @area.span() }

// Whether it goes far enough round to be a head, if only as an open jaw.
pub fn Shape.is_curled(self) -> Bool { @turns > 0.55 }

pub type Opening = shut | narrow | wide

// How far it's open at the bottom, as long hair is and a jaw isn't. Hair may be so long that it
// counts as closed, but a line that overshoots has no narrow opening.
pub fn Shape.opening_below(self) -> Opening {
  (gap, middle) = (@outline.gap(), @area.center())
  if gap.center().y > middle.y and (not @is_closed or gap.width() > 0.6 * @area.width()) {
    return :wide
  }

  is_ajar = @turns < 1.0 and 3.0 * gap.width().hypot(gap.height()) >= @area.width()
  if is_ajar and gap.top > middle.y { :narrow } else { :shut }
}

// Whether it's too large to be a feature of a head of this size.
pub fn Shape.is_large_beside(self, head: Area) -> Bool { @area.span() > 0.6 * head.span() }

pub fn Shape.is_flat(self) -> Bool { @area.width() > 1.1 * @area.height() }

// Whether the other is a much smaller shape whose middle is in this one's box, corners aside, as a
// pupil is in an eye. Unlike `Outline.encloses`, it pays no heed to where the lines go.
pub fn Shape.box_encloses(self, other: Shape) -> Bool {
  middle = @area.relative(other.area.center())
  other.area.span() < 0.8 * @area.span() and middle.x.powi(4) + middle.y.powi(4) < 1.0
}

// Whether the person has left it free to take this role.
pub fn Shape.may_be(self, role: Role) -> Bool { @correction is none or @correction == role }

// The loop that a stroke would close with one of these marks, if any.
pub fn loop_closed_by(stroke: Stroke, marks: [Mark]) -> Shape? {
  last = Mark { id: -1, face: -1, stroke }
  marks
    .filter_map(mark => {
      whole = try pair(mark, last)
      if Shape.of(mark.stroke).is_closed { none } else { whole }
    })
    .first()
}

// The closed shape that two marks make together, if they do.
fn pair(first: Mark, second: Mark) -> Shape? {
  if first.correction is some(role) and second.correction is some(other) and role != other {
    return none
  }

  (one, two) = (first.stroke, second.stroke)
  (start, end) = (one[0], one[one.size - 1])
  is_backward = distance(end, two[two.size - 1]) < distance(end, two[0])
  way_back = if is_backward { two.reversed() } else { two }
  reach = 0.22 * distance(start, end)
  if distance(end, way_back[0]) >= reach { return none }
  if distance(start, way_back[way_back.size - 1]) >= reach { return none }

  correction = if first.correction is none { second.correction } else { first.correction }
  Shape.of(one + way_back, [first.id, second.id], correction)
}

fn distance(from: Point, to: Point) -> F64 { from.vector().distance_to(to.vector()) }

fn turns_of(points: [Point], area: Area) -> F64 {
  angles = points.map(point => {
    place = area.relative(point.vector())
    place.y.atan2(place.x)
  })

  var swept = 0.0
  for i in 1..angles.size {
    swept += (angles[i] - angles[i - 1] + pi).floor_mod(tau) - pi
  }

  swept.abs() / tau
}
