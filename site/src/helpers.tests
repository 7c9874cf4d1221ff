import math { tau }
import ./drawing { Drawing, Mark, Stroke }
import ./figures { Figure, arc, bow, dot, lines, oval, traced }
import ./geometry { Point, Vector }
import ./hall
import ./pen
import ./placing { place_stroke }

// The marks of one face, with ids that count from 0.
pub fn marks_from(drawn: [Figure]) -> List<Mark> {
  List.filled_by(drawn.size, id => Mark { id, face: 1, stroke: pen.stroke_through(drawn[id]) })
}

pub fn circle(x: F64, y: F64, radius: F64) -> Figure { oval(x, y, 2.0 * radius, 2.0 * radius) }

// It's one stroke, from the notch round to the notch.
pub fn heart(x: F64, y: F64, width: F64, height: F64) -> Figure {
  traced(90, along => {
    wave = [1.0, 2.0, 3.0, 4.0].map(times => (times * tau * along).cos())
    up = 13.0 * wave[0] - 5.0 * wave[1] - 2.0 * wave[2] - wave[3] + 2.5
    Vector { x: x + width / 2.0 * (tau * along).sin().powi(3), y: y - height * up / 29.0 }
  })
}

// A circle, two taps and a smile, in that order.
pub fn smiley(x: F64, y: F64, radius: F64) -> List<Figure> {
  [
    circle(x, y, radius),
    dot(x - 0.35 * radius, y - 0.2 * radius),
    dot(x + 0.35 * radius, y - 0.2 * radius),
    bow(x, y + 0.4 * radius, 0.8 * radius, 0.2 * radius),
  ]
}

pub const smiley_roles = "head eye eye mouth"

// A circle, one large eye and a smile.
pub fn cyclops(x: F64) -> List<Figure> {
  [circle(x, 900.0, 200.0), circle(x, 850.0, 50.0), smiley(x, 900.0, 200.0)[3]]
}

// Part of a circle that goes over the top, and whose ends are `gap` apart at the bottom.
pub fn hood(x: F64, y: F64, radius: F64, gap: F64) -> Figure {
  half = (gap / (2.0 * radius)).asin() / tau
  arc(x, y, 2.0 * radius, 2.0 * radius, 0.25 + half, 1.25 - half)
}

// Two large rings, a tap in each, a nose and a smile, for a head of radius 400 at (2000, 900).
pub const wide_eyed: List<Figure> = [
  circle(1870.0, 800.0, 110.0),
  circle(2130.0, 800.0, 110.0),
  dot(1870.0, 800.0),
  dot(2130.0, 800.0),
  lines([(2000.0, 900.0), (2000.0, 970.0)]),
  bow(2000.0, 1050.0, 300.0, 80.0),
]

// A scribble of hair with this many points, which goes to and fro over a head at `x`.
pub fn long_scribble(x: Int, size: Size) -> Stroke {
  List.filled_by(size, i => Point { x: x - 200 + i * 37 % 400, y: 600 + i * 11 % 150 })
}

pub fn place(edit picture: Drawing, stroke: Stroke) {
  placing = place_stroke(picture, hall.crowd_of(picture), stroke, :black)
  picture.apply_all(placing.edits)
}

// Draws the figures straight into the hall.
pub fn draw(edit picture: Drawing, drawn: [Figure]) {
  for figure in drawn { place(edit picture, pen.stroke_through(figure)) }
}

// Draws the figures into an empty hall, and gives the face that each one ends up in.
pub fn faces(drawn: [Figure]) -> List<Int> {
  var picture = Drawing()
  draw(edit picture, drawn)
  picture.marks.map(mark => mark.face)
}

// Two smileys, "the left" and "the right", which are faces 1 and 2.
pub fn couple() -> Drawing {
  var picture = Drawing()
  draw(edit picture, smiley(1500.0, 900.0, 200.0) + smiley(3000.0, 900.0, 200.0))
  picture
}

// A box that says HI, between the couple.
pub const placard: List<Figure> = [
  lines([(1800.0, 500.0), (2400.0, 500.0), (2400.0, 900.0), (1800.0, 900.0), (1800.0, 500.0)]),
  lines([(1920.0, 600.0), (1920.0, 800.0)]),
  lines([(2060.0, 600.0), (2060.0, 800.0)]),
  lines([(2240.0, 600.0), (2240.0, 800.0)]),
  lines([(1920.0, 700.0), (2060.0, 700.0)]),
]

pub fn hold(edit picture: Drawing, face: Int, drawn: [Figure]) {
  for figure in drawn {
    picture.apply(:draw_held(face, pen.stroke_through(figure), :black))
  }
}

pub type Subject = face | ring | eyes | smile | streak
pub data Sketch { subject: Subject, across: i8, down: i8, size: u8 }

// They're drawn close together, so that they often join, gather and part.
pub fn figures_of(sketch: Sketch) -> List<Figure> {
  (x, y) = (2000.0 + 4.0 * F64(sketch.across), 800.0 + 2.0 * F64(sketch.down))
  radius = 70.0 + 1.5 * F64(sketch.size)
  face = smiley(x, y, radius)
  match sketch.subject {
    :face => face
    :ring => face[..1]
    :eyes => face[1..3]
    :smile => face[3..]
    :streak => [bow(x, y, radius, 0.0)]
  }
}
