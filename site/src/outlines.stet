// What's inside a loop, going by the line that was drawn and not by the box round it.
import ./geometry { Area, Point, Vector }

pub type Outline { pub readonly points: List<Point>, pub readonly area: Area }

// Joins the strokes end to end, and closes any gap with a straight line.
pub fn Outline.of(strokes: [List<Point>]) -> Outline {
  require not strokes.is_empty() and strokes.all(stroke => not stroke.is_empty())

  var points = strokes[0]
  for stroke in strokes[1..] {
    end = points[points.size - 1].vector()
    (first, last) = (stroke[0].vector(), stroke[stroke.size - 1].vector())
    points += if end.distance_to(last) < end.distance_to(first) {
      stroke.reversed()
    } else {
      stroke
    }
  }

  Outline { area: Area.around(points), points }
}

pub fn Outline.shifted(self, offset: Point) -> Outline {
  Outline { points: @points.map(point => point.plus(offset)), area: @area.shifted(offset) }
}

// Crossings are counted with their direction, since a pen may go round more than once.
pub fn Outline.contains(self, place: Vector) -> Bool {
  if not @area.contains(place) { return false }

  var windings = 0, from = @points[@points.size - 1].vector()
  for point in @points {
    to = point.vector()
    if (from.y <= place.y) != (to.y <= place.y) {
      crossing = from.x + (to.x - from.x) * (place.y - from.y) / (to.y - from.y)
      if crossing > place.x {
        windings += if to.y > from.y { 1 } else { -1 }
      }
    }

    from = to
  }

  windings != 0
}

pub fn Outline.middle(self) -> Vector { @area.center() }

// The area between its two ends.
pub fn Outline.gap(self) -> Area { Area.around([@points[0], @points[@points.size - 1]]) }

// They may overlap, so long as neither contains the other's middle.
pub fn Outline.is_apart_from(self, other: Outline) -> Bool {
  not @contains(other.middle()) and not other.contains(@middle())
}

// A mark is in a loop if it's smaller, and its middle and most of its line are inside.
pub fn Outline.encloses(self, mark: Outline) -> Bool {
  mark.area.span() < @area.span()
    and @contains(mark.middle())
    and 2 * mark.points.count(point => @contains(point.vector())) > mark.points.size
}

// How far out a mark is, from 0 at the middle to about 1 on the line. Where loops overlap, a mark
// belongs to the one in which this is least.
pub fn Outline.remoteness(self, mark: Outline) -> F64 { @area.relative(mark.middle()).length() }
