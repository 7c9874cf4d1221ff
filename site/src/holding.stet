// What people hold. It's kept apart from the crowd, so that nothing about them depends on it.
import ./carrying { Carry, Grip, carry_of, grip_on }
import ./drawing { Drawing, Mark, traveler }
import ./geometry { Area }
import ./hall { Person }
import ./loops { loops_among }
import ./outlines { Outline }
import ./pen
import ./pose { Pose }
import ./shape { Shape, shapes_of }

// All of one owner's Held marks, which are one stiff piece. `papers` are the loops that are filled.
// A banner has no `bearer`, which is the head of whoever holds it.
pub data Load {
  key face: Int,
  marks: List<Mark>,
  area: Area,
  papers: List<Outline>,
  bearer: Area?,
  grip: Grip?,
}

pub fn Load.carry(self, pose: Pose) -> Carry {
  // Only its bearer's delight moves it, so it's where it was drawn at rest and with a stranger.
  claim if pose.delight == 0 or @bearer is none { identical(result, Carry {}) }

  if @bearer is some(head) { carry_of(@area, @grip, head, pose) } else { Carry {} }
}

// Every load, with the largest first, so that it can't hide a smaller one.
pub fn loads_of(drawing: Drawing, crowd: [Person]) -> List<Load> {
  // Each Held mark is in its owner's load, just as it was drawn, and nothing else is in one.
  claim every mark in drawing.marks {
    mark.face == traveler
      or mark.correction != :held
      or any load in result { load.face == mark.face }
  }

  claim every load in result { load.marks == drawing.held_by(load.face) }
  claim every later, load in result {
    every earlier in 0..later { result[earlier].face != load.face }
  }

  // A banner has nobody to move it.
  claim every load in result {
    (load.bearer is none) == every person in crowd { person.face != load.face }
  }

  var loads = List<Load>()
  faces = Set.of(drawing.marks.map(mark => mark.face))
  for face in faces {
    invariant every load in loads { not _rest.has(load.face) }
    invariant every mark in drawing.marks {
      mark.face == traveler
        or mark.correction != :held
        or _rest.has(mark.face)
        or any load in loads { load.face == mark.face }
    }

    if face == traveler { continue }
    marks = drawing.held_by(face)
    area = Area.covering(marks.map(mark => Area.around(mark.stroke))) else continue
    papers = papers_among(marks, crowd)
    bearer = crowd.first_where(person => person.face == face)?.puppet.head
    grip = if bearer is some(head) { grip_on(marks, papers, head) } else { none }
    loads.push(Load { face, marks, area, papers, bearer, grip })
  }

  loads.sorted_by(load => -(load.area.width() * load.area.height()).to_int_clamped())
}

fn papers_among(marks: [Mark], crowd: [Person]) -> List<Outline> {
  lines = marks.filter(mark => not pen.is_dot(mark.stroke))
  shapes = shapes_of(lines)
  var rings = Map.of(shapes.filter(is_loop), it => (it.mark_ids, it.outline))

  // A stroke that goes all the way round is no side of anything, or two round a head would be
  // filled.
  round =
    Set.of(shapes.filter(it => it.mark_ids.size == 1 and it.turns > 0.9).map(it => it.mark_ids[0]))
  for it in loops_among(lines.filter(mark => not round.has(mark.id))) {
    if not rings.has(it.mark_ids) { rings[it.mark_ids] = it.outline }
  }

  rings.values().filter(ring => not crowd.any(it => is_round_head(ring, it.puppet.head)))
}

// A pennant or a crescent doesn't go round its own middle, but its ends meet.
fn is_loop(shape: Shape) -> Bool {
  shape.is_closed or shape.outline.gap().span() < 0.2 * shape.area.span()
}

fn is_round_head(ring: Outline, head: Area) -> Bool {
  ring.area.is_larger_than(head) and ring.contains(head.center())
}
