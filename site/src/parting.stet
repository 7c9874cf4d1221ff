// Parts a face from the head that it's drawn next to. A loop by a head may be a bun, an ear or a
// child, so it stays with that head until a stroke completes a face in it.
import ./drawing { Mark }
import ./garlands
import ./geometry { Area }
import ./guess
import ./hall { Person }
import ./pieces { Piece, Scene, has_id, ids_of, is_made_of, pieces_in }

// The marks that are a face's from now on, and those that are someone new's.
pub data Parting { face: Int, kept: List<Int> = [], leaving: List<Int> = [] }

// Another head by the ring that's being tried.
data Rival { head: Piece, has_face: Bool }

// It's none unless the newest stroke completes a face, as if the `overlooked` marks weren't there.
// `crowd` is who stood there before it was drawn, without those marks.
pub fn parting_in(scene: Scene, overlooked: Set<Int>, crowd: [Person]) -> Parting? {
  proved require every piece in scene.pieces { is_made_of(piece, scene.marks) }
  claim if result is some(parting) { is_among(parting, scene.marks) }

  newest = scene.newest
  seen = scene.pieces.filter(it => it.id == newest.id or not overlooked.has(it.id))
  rings = seen.filter(it => {
    it.may_be_face()
      and not it.is_given
      and (it.id == newest.id or it.shape.outline.encloses(newest.shape.outline))
  })

  for ring in rings.sorted_by(it => it.shape.area.span().to_int_clamped()) {
    if parting_at(ring, newest, seen, crowd) is some(parting) { return parting }
  }

  none
}

// Whether it names only these marks, and the face of one of them.
pub spec fn is_among(parting: Parting, marks: [Mark]) -> Bool {
  (any mark in marks { mark.face == parting.face })
    and (every id in parting.kept {
      any mark in marks { mark.id == id }
    })
    and every id in parting.leaving {
      any mark in marks { mark.id == id }
    }
}

// A ring is a person of its own if its middle is outside every other head, it's no garland round a
// couple, and the newest stroke completes a face in it.
fn parting_at(ring: Piece, newest: Piece, pieces: [Piece], crowd: [Person]) -> Parting? {
  proved require every id in ring.shape.mark_ids { has_id(pieces, id) }
  claim if result is some(parting) {
    parting.face == ring.face
      and (every id in parting.kept { has_id(pieces, id) })
      and every id in parting.leaving { has_id(pieces, id) }
  }

  heads = crowd.filter_map(it => it.puppet.outline(without: ring.shape.mark_ids))
  if heads.any(head => head.contains(ring.shape.outline.middle())) { return none }

  rivals = match garlands.who_is_within(ring, newest, pieces, crowd) {
    :couple => return none
    :one(head) => rivals_beside(ring, pieces) + [Rival { head, has_face: true }]
    :nobody => rivals_beside(ring, pieces)
  }

  // A face may be waiting among someone's Extras, so rivals keep their marks as heads do.
  inside = pieces_in(ring, pieces, heads + rivals.map(it => it.head.shape.outline))
    .filter(it => may_take(ring, it, newest))
  if not is_completed_by(newest, ring, inside) { return none }

  divide(ring, inside, pieces, rivals.filter(it => it.head.face == ring.face))
}

// The heads whose middles are outside the ring. A bun, a hat or an ear is no rival, as it's smaller
// than the ring and has no pair of eyes.
fn rivals_beside(ring: Piece, pieces: [Piece]) -> List<Rival> {
  pieces.filter_map(head => {
    is_near = head.face == ring.face or head.shape.area.overlaps(ring.shape.area)
    if not is_near or ring.contains_middle_of(head) or not head.may_be_head_beside(ring) {
      return none
    }

    found = head.makings_beside(ring, pieces)
    is_rival = found != :bare
      or head.shape.correction == :head
      or (head.shape.is_closed and is_as_large(head, ring))
    if is_rival { Rival { head, has_face: found == :face } } else { none }
  })
}

// A mark that has been given goes nowhere. And two people stay two if one is moved over the other,
// though their marks then look like one face.
fn may_take(ring: Piece, piece: Piece, newest: Piece) -> Bool {
  were_moved_apart = piece.face != ring.face and piece.offset != ring.offset
  not piece.is_given and (piece.id == newest.id or not were_moved_apart)
}

// A face that was there without the newest stroke was drawn in the close-up, or saved that way.
fn is_completed_by(newest: Piece, ring: Piece, inside: [Piece]) -> Bool {
  if ring.makings(inside) != :face { return false }
  ring.id == newest.id
    or ring.makings(inside.filter(it => it.face == ring.face and it.id != newest.id)) != :face
}

// Whichever of the owner's heads was there first stays theirs, with their heart, and the other is
// someone new's. `rivals` are the owner's.
fn divide(ring: Piece, inside: [Piece], pieces: [Piece], rivals: [Rival]) -> Parting {
  proved require every id in ring.shape.mark_ids { has_id(pieces, id) }
  proved require every piece in inside {
    every id in piece.shape.mark_ids { has_id(pieces, id) }
  }

  claim result.face == ring.face
  claim every id in result.kept { has_id(pieces, id) }
  claim every id in result.leaving { has_id(pieces, id) }

  own = pieces.filter(it => it.face == ring.face)
  ids = ids_of([ring] + inside)
  if rivals.any(it => it.was_there_before(ring)) or has_face_without_outline(own, ring) {
    return Parting { face: ring.face, leaving: ids }
  }

  // The ring is this person's own head, so a later one that outdoes it in size has to go.
  for at in guess.heads_by_size(own.map(it => it.shape)) {
    head = own[at]
    if not head.is_given and rivals.any(it => it.head.id == head.id) {
      leaving = ids_of([head] + pieces_in(head, own, [ring.shape.outline]))
      return Parting { face: ring.face, kept: ids, leaving }
    }
  }

  Parting { face: ring.face, kept: ids }
}

// A ring that was drawn earlier but is smaller has only been a bun or an ear of a head with a face.
fn Rival.was_there_before(self, ring: Piece) -> Bool {
  @head.id < ring.id or (@has_face and not is_as_large(ring, @head))
}

// Whether the person had a face with no outline, to one side, before the ring was drawn.
fn has_face_without_outline(own: [Piece], ring: Piece) -> Bool {
  earlier = own.filter(it => it.id < ring.id and not ring.shape.outline.encloses(it.shape.outline))
  features = Area.covering(earlier.map(it => it.shape.area)) else return false
  head = guess.imagined_head(features)
  head.relative(ring.shape.outline.middle()).length() > 1.0
    and guess.makings_in(head, earlier.map(it => it.shape)) == :face
}

// Two heads that are meant to be the same size never quite are.
fn is_as_large(piece: Piece, other: Piece) -> Bool {
  (one, two) = (piece.shape.area, other.shape.area)
  one.width() > 0.9 * two.width() and one.height() > 0.9 * two.height()
}
