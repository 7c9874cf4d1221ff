// Whose a stroke is, going only by where it's drawn.
import ./geometry { Area }
import ./guess { is_head_like }
import ./hall { Person, is_in }
import ./outlines { Outline }
import ./shape { Shape }

// A stroke is beside a face if it comes this near to one of its marks. Features that have no
// outline yet are further apart.
const reach = 110.0
const reach_without_outline = 300.0

// It's none if the stroke is in the clear.
pub fn owner_of(stroke: Shape, crowd: [Person]) -> Int? {
  claim if result is some(face) { is_in(crowd, face) }

  owner_of_loop_round(stroke, crowd) else nearest_beside(stroke, crowd)
}

// The face that a stroke is drawn in. A loop beside a head counts too, since a face may be under
// way there, unless it goes round someone.
fn owner_of_loop_round(stroke: Shape, crowd: [Person]) -> Int? {
  claim if result is some(face) { is_in(crowd, face) }

  heads = crowd.filter_map(person => person.puppet.outline().map(head => (person.face, head)))
  var loops = heads.filter(((_, head)) => head.encloses(stroke.outline))
  for person in crowd {
    invariant every it in loops { is_in(crowd, it.0) }

    for part in person.puppet.parts {
      ring = Outline.of([part.home])
      if part.is_corrected or not ring.encloses(stroke.outline) { continue }
      is_apart = heads.all(((_, head)) => ring.is_apart_from(head))
      if is_apart and Shape.of(part.home).is_closed { loops.push((person.face, ring)) }
    }
  }

  // A large loop is more likely a neighbor's head than a feature.
  loops.retain(((_, ring)) => not (is_head_like(stroke) and stroke.is_large_beside(ring.area)))
  (try loops.min_by(((_, ring)) => ring.remoteness(stroke.outline))).0
}

fn nearest_beside(stroke: Shape, crowd: [Person]) -> Int? {
  claim if result is some(face) { is_in(crowd, face) }

  near = crowd.filter(person => is_beside(person, stroke))
  distances = near.map(it => (it.face, it.puppet.head.relative(stroke.area.center()).length()))
  (try distances.min_by(((_, distance)) => distance)).0
}

fn is_beside(person: Person, stroke: Shape) -> Bool {
  head = person.puppet.head
  sideways = head.relative(stroke.area.center()).x.abs()

  // A loop that touches the head is a hat, a bun or an ear, unless it's a large one to the side.
  if is_head_like(stroke) {
    return head.overlaps(stroke.area) and (sideways < 0.7 or not stroke.is_large_beside(head))
  }

  if not person.puppet.has(:head) { return is_within_reach(person, stroke) }

  // A large curve that's well to one side is the start of a neighbor.
  is_within_reach(person, stroke) and (sideways < 1.7 or not stroke.is_large_beside(head))
}

pub fn is_within_reach(person: Person, stroke: Shape) -> Bool {
  distance = if person.puppet.has(:head) { reach } else { reach_without_outline }
  person.puppet.parts.any(part => Area.around(part.home).grown(distance).overlaps(stroke.area))
}
