// Turns the places that a pointer passes into a stroke.
import math { tau }
import ./drawing { Stroke }
import ./geometry { Area, Point, Vector }

// Smaller moves than this are the jitter of a hand.
const least_step = 9.0

// A line can only bend where it has points, so a quick straight stroke is given some.
const longest_step = 24.0

// A trail that stays this small is a tap.
const widest_tap = 12.0

// A tap may slip by this many of the screen's pixels too, which on a phone is much further.
const longest_slip = 3.5

const dot_radius = 9.0
const dot_points = 8

// `pixel` is the width of one of the screen's pixels, in the hall's units.
pub type Trail { pub readonly points: List<Point>, pixel: F64 }
  claim not @points.is_empty()

pub fn Trail.new(start: Vector, pixel: F64 = 1.0) -> Trail {
  Trail { points: [start.rounded()], pixel }
}

pub fn Trail.move_to(edit self, place: Vector) {
  // What's under the pen already stays where it is.
  claim @points.size >= old @points.size
  claim every i, point in old @points { @points[i] == point }

  from = @points[@points.size - 1].vector()
  to = place.rounded().vector()
  distance = from.distance_to(to)
  is_slip = @points.size == 1 and distance < longest_slip * @pixel
  if is_slip or distance < least_step { return }

  steps = (distance / longest_step).ceil().to_int_clamped(low: 1)
  for step in 1..=steps {
    @points.push((from + (to - from) * (F64(step) / F64(steps))).rounded())
  }
}

// A tap leaves a tiny ring, which looks like a dot but has enough points to blink with.
pub fn Trail.stroke(self) -> Stroke {
  // Anything larger than a tap is kept point for point, however long it is.
  claim if Area.around(@points).span() > widest_tap { result == @points }

  area = Area.around(@points)
  if area.span() > widest_tap { return @points }

  List.filled_by(dot_points + 1, i => {
    angle = tau * F64(i) / F64(dot_points)
    (area.center() + Vector { x: angle.cos(), y: angle.sin() } * dot_radius).rounded()
  })
}

pub fn is_dot(stroke: [Point]) -> Bool { Area.around(stroke).span() <= 2.0 * dot_radius + 2.0 }

// The stroke that a pointer leaves if it passes through these places.
pub fn stroke_through(places: [Vector]) -> Stroke {
  require not places.is_empty()

  var trail = Trail(places[0])
  for place in places[1..] { trail.move_to(place) }
  trail.stroke()
}

test "a quick straight stroke gets points along its length" {
  stroke = stroke_through([Vector { x: 0.0, y: 5.0 }, Vector { x: 60.0, y: 5.0 }])
  expect stroke == [0, 20, 40, 60].map(x => Point { x, y: 5 })
}

test "a stroke passes through each place that's more than a jitter from the last" (
  moves: List<(i8, i8)>,
) {
  var places = [Vector {}, Vector { x: 13.0 }].list()
  for (x, y) in moves {
    move = Vector { x: F64(x), y: F64(y) }
    if move.length() >= 10.0 { places.push(places[places.size - 1] + move) }
  }

  stroke = stroke_through(places)
  expect places.all(place => stroke.has(place.rounded()))
  expect stroke.last() == places[places.size - 1].rounded()
}

test "a tap leaves a dot, even if the hand shakes" {
  stroke = stroke_through([Vector { x: 100.0, y: 100.0 }, Vector { x: 103.0, y: 98.0 }])
  expect Area.around(stroke) == Area { left: 91.0, top: 91.0, right: 109.0, bottom: 109.0 }
}

test "any places at all make a stroke" (first: Vector, rest: List<Vector>) {
  expect stroke_through([first] + rest).size >= 2
}
