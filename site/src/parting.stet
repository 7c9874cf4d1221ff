// Parts a face from the head that it's drawn next to. A loop by a head may be a bun, an ear or a
// child, so it stays with that head until a stroke completes a face in it.
import ./drawing { Mark }
import ./garlands
import ./geometry { Area, Point }
import ./guess { Makings }
import ./hall { Person }
import ./outlines { Outline }
import ./puppet { Puppet }
import ./reading { read_face }
import ./shape { Shape, shapes_of }

// The marks that are a face's from now on, and those that are someone new's.
pub data Parting { face: Int, kept: List<Int> = [], leaving: List<Int> = [] }

// A shape in the hall. It's known by its first mark, and ids rise in the order of drawing. One
// that has been given goes nowhere, though it may be a rival.
data Piece { id: Int, face: Int, shape: Shape, outline: Outline, is_given: Bool, offset: Point }

// Another head by the ring that's being tried.
data Rival { head: Piece, has_face: Bool }

// It's none unless the last of the marks completes a face, or has a garland take one over. `marks`
// are all those behind the barrier, and `crowd` is who stood there before it was drawn. A face is
// completed as if the `overlooked` marks weren't there.
pub fn parting_after(marks: [Mark], crowd: [Person], overlooked: Set<Int>) -> Parting? {
  claim if result is some(parting) { is_among(parting, marks) }

  drawn = try marks.last()
  pieces = pieces_of(marks)
  newest =
    pieces.first_where(it => it.shape.mark_ids.has(drawn.id)) else panic("Each mark is in a shape.")

  seen = pieces.filter(it => it.id == newest.id or not overlooked.has(it.id))
  people = garlands.without(overlooked, crowd)
  rings = seen.filter(it => {
    it.may_be_face()
      and not it.is_given
      and (it.id == newest.id or it.outline.encloses(newest.outline))
  })

  for ring in rings.sorted_by(it => it.shape.area.span().to_int_clamped()) {
    if parting_at(ring, newest, seen, people) is some(parting) { return parting }
  }

  leaving = garlands_leaving(newest, pieces, marks, crowd)
  if leaving.is_empty() { none } else { Parting { face: drawn.face, leaving } }
}

// A loop round a couple may be an Extra of one of them. Once it would be more than that, or change
// another mark's role, it becomes someone new. These are the ids of its marks.
fn garlands_leaving(newest: Piece, pieces: [Piece], marks: [Mark], crowd: [Person]) -> List<Int> {
  claim every id in result { has_id(pieces, id) }

  owners = Set.of(marks.filter(mark => newest.shape.mark_ids.has(mark.id)).map(mark => mark.face))
  rings = pieces.filter(it => {
    owners.has(it.face)
      and it.may_be_garland(crowd)
      and (it.id == newest.id or crowd.any(person => person.puppet.has_as(:extra, [it.id])))
  })

  if rings.is_empty() { return [] }

  // The first half of a loop may have spoiled a face already, so they're read again without it.
  ids = Set.of(ids_of(rings))
  var others = crowd.filter(it => not owners.has(it.face)), is_spoiled = false
  for face in owners {
    own = marks.filter(mark => mark.face == face)
    puppet = Puppet.of(own.filter(mark => not ids.has(mark.id))) else continue
    others.push(Person { face, puppet, is_family: false })
    roles = Map.of(puppet.parts, part => (part.id, part.role))
    is_changed = read_face(own).any(it => it.role != (roles.get(it.mark.id) else :extra))
    if puppet.has(:eye) and is_changed { is_spoiled = true }
  }

  if not is_spoiled { return [] }
  ids_of(
    rings.filter(it => garlands.is_round_couple(it.outline, [], others, is_new: it.id == newest.id))
  )
}

fn Piece.may_be_garland(self, crowd: [Person]) -> Bool {
  @shape.is_closed
    and @shape.correction is none
    and not @is_given
    and crowd.any(it => it.face != @face and it.puppet.stands_in(@outline))
}

// Whether it names only these marks, and the face of one of them.
pub spec fn is_among(parting: Parting, marks: [Mark]) -> Bool {
  (any mark in marks { mark.face == parting.face })
    and (every id in parting.kept {
      any mark in marks { mark.id == id }
    })
    and every id in parting.leaving {
      any mark in marks { mark.id == id }
    }
}

// Whether a loop among these marks has a face in it, even one that isn't read as the head.
pub fn has_face_in_loop(marks: [Mark]) -> Bool {
  pieces = pieces_of(marks)
  pieces.any(it => it.may_be_face() and makings(it, pieces_in(it, pieces, [])) == :face)
}

fn Piece.may_be_face(self) -> Bool { @shape.is_closed and @shape.may_be(:head) }

fn parting_at(ring: Piece, newest: Piece, pieces: [Piece], crowd: [Person]) -> Parting? {
  proved require every id in ring.shape.mark_ids { has_id(pieces, id) }
  claim if result is some(parting) {
    parting.face == ring.face
      and (every id in parting.kept { has_id(pieces, id) })
      and every id in parting.leaving { has_id(pieces, id) }
  }

  heads = crowd.filter_map(it => it.puppet.outline(without: ring.shape.mark_ids))
  if heads.any(head => head.contains(ring.outline.middle())) { return none }
  is_new = ring.id == newest.id
  if garlands.is_round_couple(ring.outline, ring.shape.mark_ids, crowd, is_new: is_new) {
    return none
  }

  // A face may be waiting among someone's extras, so rivals keep their marks as heads do.
  near = pieces.filter(it => it.face == ring.face or it.shape.area.overlaps(ring.shape.area))
  all_rivals = near.filter_map(it => as_rival(it, ring, pieces))

  // A loop round a couple is a garland, whatever their hair may look like from there.
  if all_rivals.count(it => ring.outline.contains(it.head.outline.middle())) >= 2 { return none }

  inside = pieces_in(ring, near, heads + all_rivals.map(it => it.head.outline)).filter(it => {
    not it.is_given and (it.id == newest.id or not were_moved_apart(it, ring))
  })

  if makings(ring, inside) != :face { return none }

  // A face that was there already was drawn in the close-up, or saved that way, and stays.
  was_inside = inside.filter(it => it.face == ring.face and it.id != newest.id)
  if not is_new and makings(ring, was_inside) == :face { return none }

  own = near.filter(it => it.face == ring.face)
  rivals = all_rivals.filter(it => it.head.face == ring.face)
  prove every piece in inside {
    every id in piece.shape.mark_ids { has_id(pieces, id) }
  }

  prove every piece in own {
    every id in piece.shape.mark_ids { has_id(pieces, id) }
  }

  ids = ids_of([ring] + inside)
  if rivals.any(it => it.was_there_before(ring)) or has_face_without_outline(own, ring) {
    return Parting { face: ring.face, leaving: ids }
  }

  // The ring is this person's own head, so a later one that outdoes it in size has to go.
  for at in guess.heads_by_size(own.map(it => it.shape)) {
    head = own[at]
    if not head.is_given and rivals.any(it => it.head.id == head.id) {
      leaving = ids_of([head] + pieces_in(head, own, [ring.outline]))
      prove every id in leaving { has_id(own, id) }
      return Parting { face: ring.face, kept: ids, leaving }
    }
  }

  Parting { face: ring.face, kept: ids }
}

// Whether they're two people's, and those haven't gone the same way since they were drawn. So two
// stay two if one is moved over the other, though the marks then look like one face.
fn were_moved_apart(one: Piece, other: Piece) -> Bool {
  one.face != other.face and one.offset != other.offset
}

// A bun, a hat or an ear is no rival, as it's smaller than the ring and has no pair of eyes.
fn as_rival(head: Piece, ring: Piece, pieces: [Piece]) -> Rival? {
  if head.id == ring.id or head.outline.contains(ring.outline.middle()) { return none }
  if not head.shape.may_be(:head) or not head.shape.is_curled() { return none }

  found = makings(head, pieces_in(head, pieces, [ring.outline]))
  is_rival = if ring.outline.contains(head.outline.middle()) {
    // It's a large eye, unless it was someone before the ring went round it.
    found == :face and head.id < ring.id
  } else {
    found != :bare
      or head.shape.correction == :head
      or (head.shape.is_closed and is_as_large(head, ring))
  }

  if is_rival { Rival { head, has_face: found == :face } } else { none }
}

// A ring that was drawn earlier but is smaller has only been a bun or an ear of a head with a face
// in it.
fn Rival.was_there_before(self, ring: Piece) -> Bool {
  @head.id < ring.id or (@has_face and not is_as_large(ring, @head))
}

// Whether the person had a face with no outline, to one side, before the ring was drawn.
fn has_face_without_outline(own: [Piece], ring: Piece) -> Bool {
  earlier = own.filter(it => it.id < ring.id and not ring.outline.encloses(it.outline))
  features = Area.covering(earlier.map(it => it.shape.area)) else return false
  head = guess.imagined_head(features)
  head.relative(ring.outline.middle()).length() > 1.0
    and guess.makings_in(head, earlier.map(it => it.shape)) == :face
}

// The pieces in a ring, apart from those that another head has more right to.
fn pieces_in(ring: Piece, pieces: [Piece], heads: [Outline]) -> List<Piece> {
  claim every piece in result {
    every id in piece.shape.mark_ids { has_id(pieces, id) }
  }

  pieces.filter(it => {
    ring.outline.encloses(it.outline) and not heads.any(head => keeps(head, it, ring))
  })
}

// A head keeps all that's in it from a ring that goes round it, or that's too thin to be a head.
// Where two heads only overlap, a piece belongs to the one that it's further into.
fn keeps(head: Outline, piece: Piece, ring: Piece) -> Bool {
  if not head.contains(piece.outline.middle()) { return false }
  if ring.outline.contains(head.middle()) or not ring.shape.is_stout() { return true }
  if head.contains(ring.outline.middle()) { return false }
  head.remoteness(piece.outline) < ring.outline.remoteness(piece.outline)
}

fn makings(ring: Piece, inside: [Piece]) -> Makings {
  guess.makings_in(ring.shape.area, inside.map(it => it.shape))
}

// Two heads that are meant to be the same size never quite are.
fn is_as_large(piece: Piece, other: Piece) -> Bool {
  (one, two) = (piece.shape.area, other.shape.area)
  one.width() > 0.9 * two.width() and one.height() > 0.9 * two.height()
}

// A loop is never paired, or a neighbor's smile that ends where it does would become part of it.
// Nor is a mark that has been given paired with one that hasn't.
fn pieces_of(marks: [Mark]) -> List<Piece> {
  claim every piece in result {
    (any mark in marks { mark.face == piece.face }) and every id in piece.shape.mark_ids {
      any mark in marks { mark.id == id }
    }
  }

  by_id = Map.of(marks, mark => (mark.id, mark))
  alone = marks.map(mark => Shape.of(mark.stroke, [mark.id], mark.correction))
  open = Set.of(alone.filter(it => not it.is_closed).flat_map(it => it.mark_ids))
  shapes = alone.filter(it => it.is_closed) + [false, true].flat_map(is_given => {
    shapes_of(marks.filter(mark => open.has(mark.id) and mark.is_given == is_given))
  })

  pieces = shapes.map(shape => {
    made_of = shape.mark_ids.map(id => by_id.get(id) else panic("A shape is made of these marks."))
    first = made_of[0]
    Piece {
      id: first.id,
      face: first.face,
      shape,
      outline: shape.outline,
      is_given: first.is_given,
      offset: first.offset,
    }
  })

  pieces.sorted_by(it => it.id)
}

fn ids_of(pieces: [Piece]) -> List<Int> {
  claim every id in result { has_id(pieces, id) }

  pieces.flat_map(it => it.shape.mark_ids)
}

spec fn has_id(pieces: [Piece], id: Int) -> Bool {
  any piece in pieces { piece.shape.mark_ids.has(id) }
}
