// A garland is a loop of one person's that goes round another, as a heart does round a couple.
import ./belonging { is_within_reach }
import ./drawing { Drawing }
import ./geometry { Area }
import ./hall { Person }
import ./outlines { Outline }
import ./puppet { Puppet }
import ./shape { Shape, shapes_of }

// A smaller loop round features that have no outline may be their head, in the making.
const smallest_garland = 700.0

// Whether a loop goes round two or more finished faces, other than one whose head it is. `ids` are
// those of its marks. Hair can leave a face with no outline unfinished again, so a large loop
// that's been drawn already counts any face.
pub fn is_round_couple(ring: Outline, ids: [Int], crowd: [Person], is_new: Bool = false) -> Bool {
  counts_any = not is_new and ring.area.span() >= smallest_garland
  inside = crowd.count(it => {
    (counts_any or it.puppet.is_finished)
      and it.puppet.stands_in(ring)
      and not it.puppet.has_as(:head, ids)
  })

  inside >= 2
}

// The ids of the marks that a stroke is placed without. They're the garlands round whoever it's
// drawn on, and all that goes with a garland that stands as a person.
pub fn overlooked_by(stroke: Shape, picture: Drawing, crowd: [Person]) -> Set<Int> {
  near = crowd.filter(it => is_within_reach(it, stroke) or is_on(it.puppet, stroke))
  Set.of(crowd.flat_map(owner => {
    parts = owner.puppet.parts
    extent = Area.covering(parts.map(part => Area.around(part.home))) else owner.puppet.head
    if not near.any(it => it.face != owner.face and extent.overlaps(it.puppet.head)) { return [] }

    var found = List<Int>()
    for (ids, ring) in loops_of(owner, picture) {
      is_couple = is_round_couple(ring, ids, crowd)
      is_garland = near.any(
        it => if it.face == owner.face or not ring.area.overlaps(it.puppet.head) {
          false
        } else if is_couple {
          it.puppet.stands_in(ring) and is_by(it.puppet, stroke, ring)
        } else if not owner.puppet.has(:eye) {
          is_round_but_not_head_of(ring, it.puppet) and is_by(it.puppet, stroke, ring)
        } else {
          // It may be a face that's behind theirs, which keeps what's drawn on the rest of it.
          ring.encloses(it.puppet.paper()) and is_on(it.puppet, stroke)
        }
      )

      if is_garland { found += ids }
    }

    is_only_garland = not found.is_empty() and owner.puppet.outline(without: found) is none
    if is_only_garland { parts.map(part => part.id) } else { found }
  }))
}

fn is_on(face: Puppet, stroke: Shape) -> Bool { face.paper().encloses(stroke.outline) }

// Hair and ears are only within reach of a face. So is a second line round the garland, which is
// far larger.
fn is_by(face: Puppet, stroke: Shape, garland: Outline) -> Bool {
  is_on(face, stroke) or not stroke.is_large_beside(garland.area)
}

// A small loop round an unfinished face with no outline may be its head, in the making.
fn is_round_but_not_head_of(ring: Outline, face: Puppet) -> Bool {
  if face.outline() is some(head) { return ring.encloses(head) }
  if ring.area.span() >= smallest_garland { return face.stands_in(ring) }
  face.is_finished and ring.encloses(face.paper())
}

// Each of someone's loops, with the ids of its marks. Their head counts, even if it's open.
fn loops_of(person: Person, picture: Drawing) -> List<(List<Int>, Outline)> {
  closed = shapes_of(picture.features_of(person.face)).filter(it => it.is_closed)
  var loops = closed.map(it => (it.mark_ids, it.outline))
  if person.puppet.outline() is some(head) {
    loops.push((person.puppet.parts.filter(part => part.role == :head).map(part => part.id), head))
  }

  loops
}

pub fn without(ids: Set<Int>, take crowd: List<Person>) -> List<Person> {
  claim every person in result {
    any other in crowd { other.face == person.face }
  }

  for edit person in crowd { person.puppet.parts.retain(part => not ids.has(part.id)) }
  crowd.filter(person => not person.puppet.parts.is_empty())
}
