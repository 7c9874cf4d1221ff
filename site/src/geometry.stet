// Places and areas in the hall, where y points down.
import json { Json }

// Drawings are kept in whole units, so that "point for point" can be exact.
pub data Point is Json { x: Int = 0, y: Int = 0 }

// Measuring a drawing needs fractions.
pub data Vector { x: F64 = 0.0, y: F64 = 0.0 }
pub Vector is vector

pub fn Point.plus(self, move: Point) -> Point { Point { x: @x + move.x, y: @y + move.y } }
pub fn Point.minus(self, move: Point) -> Point { Point { x: @x - move.x, y: @y - move.y } }
pub fn Point.vector(self) -> Vector { Vector { x: F64(@x), y: F64(@y) } }

pub fn Vector.length(self) -> F64 { @x.hypot(@y) }
pub fn Vector.distance_to(self, other: Vector) -> F64 { (other - self).length() }

// No drawing reaches this far from the hall's corner, in any direction.
pub const farthest = 20_000

pub fn Vector.rounded(self) -> Point {
  Point {
    x: @x.round().to_int_clamped(-farthest, farthest),
    y: @y.round().to_int_clamped(-farthest, farthest),
  }
}

pub data Area { left: F64, top: F64, right: F64, bottom: F64 }

pub fn Area.centered(center: Vector, width: F64, height: F64) -> Area {
  Area {
    left: center.x - width / 2.0,
    top: center.y - height / 2.0,
    right: center.x + width / 2.0,
    bottom: center.y + height / 2.0,
  }
}

// The smallest area that contains all the points.
pub fn Area.around(points: [Point]) -> Area {
  require not points.is_empty()

  var area = Area.centered(points[0].vector(), 0.0, 0.0)
  for point in points { area = area.joined(Area.centered(point.vector(), 0.0, 0.0)) }
  area
}

// The smallest area that contains all the others, or none if there aren't any.
pub fn Area.covering(areas: [Area]) -> Area? {
  claim (result is none) == areas.is_empty()

  var whole = try areas.first()
  for area in areas { whole = whole.joined(area) }
  whole
}

pub fn Area.width(self) -> F64 { @right - @left }
pub fn Area.height(self) -> F64 { @bottom - @top }
pub fn Area.span(self) -> F64 { max(@width(), @height()) }
pub fn Area.center(self) -> Vector { Vector { x: @left + @right, y: @top + @bottom } / 2.0 }

pub fn Area.corners(self) -> List<Vector> {
  [@top, @bottom].flat_map(y => [@left, @right].map(x => Vector { x, y }))
}

pub fn Area.contains(self, place: Vector) -> Bool {
  @left <= place.x <= @right and @top <= place.y <= @bottom
}

pub fn Area.covers(self, other: Area) -> Bool { @joined(other) == self }

pub fn Area.is_larger_than(self, other: Area) -> Bool {
  @width() * @height() > other.width() * other.height()
}

pub fn Area.overlaps(self, other: Area) -> Bool {
  @left <= other.right and other.left <= @right and @top <= other.bottom and other.top <= @bottom
}

pub fn Area.joined(self, other: Area) -> Area {
  Area {
    left: min(@left, other.left),
    top: min(@top, other.top),
    right: max(@right, other.right),
    bottom: max(@bottom, other.bottom),
  }
}

pub fn Area.grown(self, margin: F64) -> Area {
  Area.centered(@center(), @width() + 2.0 * margin, @height() + 2.0 * margin)
}

pub fn Area.shifted(self, offset: Point) -> Area {
  (x, y) = (F64(offset.x), F64(offset.y))
  Area { left: @left + x, top: @top + y, right: @right + x, bottom: @bottom + y }
}

pub fn Area.squared(self) -> Area { Area.centered(@center(), @span(), @span()) }

// The place in the area that's nearest to this one.
pub fn Area.nearest(self, place: Vector) -> Vector {
  Vector { x: place.x.clamp(@left, @right), y: place.y.clamp(@top, @bottom) }
}

// Where a place is within the area, from -1 at the left and top to 1 at the right and bottom.
pub fn Area.relative(self, place: Vector) -> Vector {
  offset = place - @center()
  Vector { x: 2.0 * offset.x / max(@width(), 1.0), y: 2.0 * offset.y / max(@height(), 1.0) }
}

test "an area is measured from its points, in any order" {
  area = Area.around([Point { x: 30, y: 5 }, Point { x: 10, y: 45 }, Point { x: 20, y: 9 }])
  expect area == Area { left: 10.0, top: 5.0, right: 30.0, bottom: 45.0 }
  expect area.span() == 40.0
  expect area.relative(Vector { x: 30.0, y: 15.0 }) == Vector { x: 1.0, y: -0.5 }
}

test "an area with no size still has a middle" {
  dot = Point { x: 7, y: 7 }
  expect Area.around([dot]).relative(dot.vector()) == Vector {}
}
