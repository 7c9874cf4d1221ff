import ./drawing { Mark }
import ./figures { Figure }
import ./pen

// The marks of one face, with ids that count from 0.
pub fn marks_from(drawn: [Figure]) -> List<Mark> {
  List.filled_by(drawn.size, id => Mark { id, face: 1, stroke: pen.stroke_through(drawn[id]) })
}
