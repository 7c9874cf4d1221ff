// A garland is a loop of one person's that goes round another, as a heart does round a couple. A
// stroke on the people in it overlooks it (`overlooked_by`), it takes no mark from a couple
// (`who_is_within`), and it leaves one of them whom it would spoil (`leaving`).
import ./belonging { is_within_reach }
import ./drawing { Drawing, Mark }
import ./geometry { Area }
import ./hall { Person }
import ./outlines { Outline }
import ./pieces { Piece, Scene, has_id, ids_of }
import ./puppet { Puppet }
import ./reading { read_face }
import ./shape { Shape, shapes_of }

// A smaller loop round features that have no outline may be their head, in the making.
const smallest_garland = 700.0

// The ids of the marks that a stroke is placed without: the garlands round whoever it's drawn on,
// and all that goes with a garland that stands as a person.
pub fn overlooked_by(stroke: Shape, picture: Drawing, crowd: [Person]) -> Set<Int> {
  near = crowd.filter(it => is_within_reach(it, stroke) or is_on(it.puppet, stroke))
  Set.of(crowd.flat_map(owner => {
    ids = garlands_of(owner, stroke, near, picture, crowd)
    is_only_garland = not ids.is_empty() and owner.puppet.outline(without: ids) is none
    if is_only_garland { owner.puppet.parts.map(part => part.id) } else { ids }
  }))
}

// The ids of the owner's loops that go round someone else, of those who are `near` the stroke.
fn garlands_of(
  owner: Person,
  stroke: Shape,
  near: [Person],
  picture: Drawing,
  crowd: [Person],
) -> List<Int> {
  parts = owner.puppet.parts
  extent = Area.covering(parts.map(part => Area.around(part.home))) else owner.puppet.head
  if not near.any(it => it.face != owner.face and extent.overlaps(it.puppet.head)) { return [] }

  var found = List<Int>()
  for (ids, ring) in loops_of(owner, picture) {
    kind = kind_of(ring, ids, owner, crowd)
    if near.any(it => it.face != owner.face and is_overlooked(ring, kind, it.puppet, stroke)) {
      found += ids
    }
  }

  found
}

// Each of someone's loops, with the ids of its marks. Their head counts, even if it's open.
fn loops_of(person: Person, picture: Drawing) -> List<(List<Int>, Outline)> {
  closed = shapes_of(picture.features_of(person.face)).filter(it => it.is_closed)
  var loops = closed.map(it => (it.mark_ids, it.outline))
  if person.puppet.outline() is some(head) {
    loops.push((person.puppet.parts.filter(part => part.role == :head).map(part => part.id), head))
  }

  loops
}

// A loop whose owner has eyes may be a face that's behind another, unless it's round a couple.
type Kind = round_couple | eyeless | face_behind

fn kind_of(ring: Outline, ids: [Int], owner: Person, crowd: [Person]) -> Kind {
  if is_still_round_couple(ring, ids, crowd) { return :round_couple }
  if owner.puppet.has(:eye) { :face_behind } else { :eyeless }
}

// Whether the ring is round this face, and the stroke is for the face and not the ring.
fn is_overlooked(ring: Outline, kind: Kind, face: Puppet, stroke: Shape) -> Bool {
  ring.area.overlaps(face.head) and match kind {
    :round_couple => face.stands_in(ring) and is_on_or_beside(face, stroke, ring)
    :eyeless => is_round_but_not_head_of(ring, face) and is_on_or_beside(face, stroke, ring)
    // It keeps what's drawn on the rest of it.
    :face_behind => ring.encloses(face.paper()) and is_on(face, stroke)
  }
}

fn is_on(face: Puppet, stroke: Shape) -> Bool { face.paper().encloses(stroke.outline) }

// Hair and ears are only within reach of a face. So is a second line round the garland, which is
// far larger.
fn is_on_or_beside(face: Puppet, stroke: Shape, garland: Outline) -> Bool {
  is_on(face, stroke) or not stroke.is_large_beside(garland.area)
}

fn is_round_but_not_head_of(ring: Outline, face: Puppet) -> Bool {
  if face.outline() is some(head) { return ring.encloses(head) }
  if ring.area.span() >= smallest_garland { return face.stands_in(ring) }
  face.is_finished and ring.encloses(face.paper())
}

// The crowd without the marks that are overlooked, and without anyone who has no others.
pub fn without(ids: Set<Int>, take crowd: List<Person>) -> List<Person> {
  claim every person in result {
    any other in crowd { other.face == person.face }
  }

  for edit person in crowd { person.puppet.parts.retain(part => not ids.has(part.id)) }
  crowd.filter(person => not person.puppet.parts.is_empty())
}

pub type Within = nobody | one(head: Piece) | couple

// A loop with a couple within it has no face of its own, whatever their hair may
// look like from there. They may be two people, or two earlier heads that each have a face in them
// but are only someone's Extras so far. A later one is a large eye.
pub fn who_is_within(ring: Piece, newest: Piece, pieces: [Piece], crowd: [Person]) -> Within {
  if is_round_couple(ring, ring.shape.mark_ids, newest, crowd) { return :couple }

  heads = pieces.filter(it => {
    it.id < ring.id
      and ring.contains_middle_of(it)
      and it.may_be_head_beside(ring)
      and it.makings_beside(ring, pieces) == :face
  })

  match heads {
    [] => :nobody
    [head] => :one(head)
    else => :couple
  }
}

// A loop round a couple may be an Extra of one of them. Once it would be more than
// that, or change another mark's role, it becomes someone new. These are the ids of its marks.
pub fn leaving(scene: Scene, crowd: [Person]) -> List<Int> {
  claim every id in result { has_id(scene.pieces, id) }

  drawn = scene.marks.filter(mark => scene.newest.shape.mark_ids.has(mark.id))
  owners = Set.of(drawn.map(mark => mark.face))
  rings = scene.pieces.filter(it => owners.has(it.face) and may_leave(it, scene.newest, crowd))
  if rings.is_empty() { return [] }

  // The first half of a loop may have spoiled a face already, so they're read again without it.
  ids = Set.of(ids_of(rings))
  var people = crowd.filter(it => not owners.has(it.face)), is_any_spoiled = false
  for face in owners {
    own = scene.marks.filter(mark => mark.face == face)
    puppet = Puppet.of(own.filter(mark => not ids.has(mark.id))) else continue
    if is_spoiled(puppet, own) { is_any_spoiled = true }
    people.push(Person { face, puppet, is_family: false })
  }

  if not is_any_spoiled { return [] }
  ids_of(rings.filter(it => is_round_couple(it, [], scene.newest, people)))
}

// Whether it's a loop round someone else that's new, or has been only an Extra, and that's free to
// go.
fn may_leave(ring: Piece, newest: Piece, crowd: [Person]) -> Bool {
  ring.shape.is_closed
    and ring.shape.correction is none
    and not ring.is_given
    and crowd.any(it => it.face != ring.face and it.puppet.stands_in(ring.shape.outline))
    and (ring.id == newest.id or crowd.any(it => it.puppet.has_as(:extra, [ring.id])))
}

// Whether reading a face with more marks changes a role, or makes one of those more than an Extra.
fn is_spoiled(face: Puppet, with_more: [Mark]) -> Bool {
  roles = Map.of(face.parts, part => (part.id, part.role))
  face.has(:eye) and read_face(with_more).any(it => it.role != (roles.get(it.mark.id) else :extra))
}

// Who counts as a couple depends on whether the newest stroke has closed the loop. Nobody counts
// who has one of `ids` for their head.
fn is_round_couple(ring: Piece, ids: [Int], newest: Piece, crowd: [Person]) -> Bool {
  if ring.id == newest.id {
    is_round_finished_couple(ring.shape.outline, ids, crowd)
  } else {
    is_still_round_couple(ring.shape.outline, ids, crowd)
  }
}

fn is_round_finished_couple(ring: Outline, ids: [Int], crowd: [Person]) -> Bool {
  crowd.count(it => it.puppet.is_finished and is_ringed_by(it.puppet, ring, ids)) >= 2
}

// Hair can leave a face with no outline unfinished again, so a large loop that was drawn earlier
// counts any face.
fn is_still_round_couple(ring: Outline, ids: [Int], crowd: [Person]) -> Bool {
  if ring.area.span() < smallest_garland { return is_round_finished_couple(ring, ids, crowd) }
  crowd.count(it => is_ringed_by(it.puppet, ring, ids)) >= 2
}

// Whether they stand in a loop that isn't their own head.
fn is_ringed_by(face: Puppet, ring: Outline, ids: [Int]) -> Bool {
  face.stands_in(ring) and not face.has_as(:head, ids)
}
