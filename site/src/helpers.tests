import ./drawing { Drawing, Mark, Stroke }
import ./figures { Figure, bow, dot, oval }
import ./geometry { Point }
import ./hall
import ./pen
import ./placing { place_stroke }

// The marks of one face, with ids that count from 0.
pub fn marks_from(drawn: [Figure]) -> List<Mark> {
  List.filled_by(drawn.size, id => Mark { id, face: 1, stroke: pen.stroke_through(drawn[id]) })
}

pub fn circle(x: F64, y: F64, radius: F64) -> Figure { oval(x, y, 2.0 * radius, 2.0 * radius) }

// A circle, two taps and a smile, in that order.
pub fn plain_face(x: F64, y: F64, radius: F64) -> List<Figure> {
  [
    circle(x, y, radius),
    dot(x - 0.35 * radius, y - 0.2 * radius),
    dot(x + 0.35 * radius, y - 0.2 * radius),
    bow(x, y + 0.4 * radius, 0.8 * radius, 0.2 * radius),
  ]
}

// A scribble of hair with this many points, which goes to and fro over a head at `x`.
pub fn long_scribble(x: Int, size: Size) -> Stroke {
  List.filled_by(size, i => Point { x: x - 200 + i * 37 % 400, y: 600 + i * 11 % 150 })
}

pub fn place(edit picture: Drawing, stroke: Stroke) {
  placing = place_stroke(picture, hall.crowd_of(picture), stroke, :black)
  picture.apply_all(placing.edits)
}

// Draws the figures straight into the hall.
pub fn draw(edit picture: Drawing, drawn: [Figure]) {
  for figure in drawn { place(edit picture, pen.stroke_through(figure)) }
}

// Draws the figures into an empty hall, and gives the face that each one ends up in.
pub fn faces(drawn: [Figure]) -> List<Int> {
  var picture = Drawing()
  draw(edit picture, drawn)
  picture.marks.map(mark => mark.face)
}
