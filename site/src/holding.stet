// What people hold. It's kept apart from the crowd, so that nothing about them depends on it.
import ./drawing { Drawing, Mark, traveler }
import ./geometry { Area }
import ./hall { Person }
import ./outlines { Outline }
import ./pen
import ./shape { Shape, shapes_of }

// All of one owner's Held marks, which are one stiff piece. `papers` are the loops that are filled.
pub data Load { key face: Int, marks: List<Mark>, area: Area, papers: List<Outline> }

// Every load, with the largest first, so that it can't hide a smaller one.
pub fn loads_of(drawing: Drawing, crowd: [Person]) -> List<Load> {
  var loads = List<Load>()
  faces = Set.of(drawing.marks.map(mark => mark.face))
  for face in faces {
    if face == traveler { continue }
    marks = drawing.held_by(face)
    area = Area.covering(marks.map(mark => Area.around(mark.stroke))) else continue
    loads.push(Load { face, marks, area, papers: papers_among(marks, crowd) })
  }

  loads.sorted_by(load => -(load.area.width() * load.area.height()).to_int_clamped())
}

fn papers_among(marks: [Mark], crowd: [Person]) -> List<Outline> {
  loops = shapes_of(marks.filter(mark => not pen.is_dot(mark.stroke))).filter(is_loop)
  loops.map(it => it.outline).filter(ring => not crowd.any(it => goes_round(ring, it.puppet.head)))
}

// A pennant or a crescent doesn't go round its own middle, but its ends meet.
fn is_loop(shape: Shape) -> Bool {
  shape.is_closed or shape.outline.gap().span() < 0.2 * shape.area.span()
}

fn goes_round(ring: Outline, head: Area) -> Bool {
  hall.goes_round(ring.area, head) and ring.holds(head.center())
}
