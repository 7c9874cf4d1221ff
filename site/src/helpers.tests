import ./drawing { Mark }
import ./figures { Figure, bow, dot, oval }
import ./pen

// The marks of one face, with ids that count from 0.
pub fn marks_from(drawn: [Figure]) -> List<Mark> {
  List.filled_by(drawn.size, id => Mark { id, face: 1, stroke: pen.stroke_through(drawn[id]) })
}

pub fn circle(x: F64, y: F64, radius: F64) -> Figure { oval(x, y, 2.0 * radius, 2.0 * radius) }

// A circle, two taps and a smile, in that order.
pub fn plain_face(x: F64, y: F64, radius: F64) -> List<Figure> {
  [
    circle(x, y, radius),
    dot(x - 0.35 * radius, y - 0.2 * radius),
    dot(x + 0.35 * radius, y - 0.2 * radius),
    bow(x, y + 0.4 * radius, 0.8 * radius, 0.2 * radius),
  ]
}
