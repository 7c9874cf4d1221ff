// The shapes behind the barrier, whoever's they are so far, and which of them are in which loop.
// The rules that change a mark's owner look at these, since a face may be waiting among someone's
// Extras.
import ./drawing { Drawing, Mark, traveler }
import ./geometry { Point }
import ./guess { Makings }
import ./outlines { Outline }
import ./shape { Shape, shapes_of }

// A shape in the hall. It's known by its first mark, and ids rise in the order of drawing.
pub data Piece { id: Int, face: Int, shape: Shape, is_given: Bool, offset: Point }

// The crowd's marks just after a stroke, without what they hold. The stroke is part of `newest`.
pub data Scene { marks: List<Mark>, pieces: List<Piece>, newest: Piece }

pub fn Scene.of(picture: Drawing) -> Scene {
  claim every piece in result.pieces { is_made_of(piece, result.marks) }
  claim every mark in result.marks { picture.marks.has(mark) and mark.face != traveler }

  marks = picture.marks.filter(mark => mark.face != traveler and not mark.is_held())
  drawn = marks.last()?.id else panic("A stroke has just been drawn.")
  pieces = pieces_of(marks)
  newest =
    pieces.first_where(it => it.shape.mark_ids.has(drawn)) else panic("Each mark is in a shape.")
  Scene { marks, pieces, newest }
}

// A loop is never paired, or a neighbor's smile that ends where it does would become part of it.
// Nor is a mark that has been given paired with one that hasn't.
fn pieces_of(marks: [Mark]) -> List<Piece> {
  claim every piece in result { is_made_of(piece, marks) }

  by_id = Map.of(marks, mark => (mark.id, mark))
  alone = marks.map(mark => Shape.of(mark.stroke, [mark.id], mark.correction))
  open = Set.of(alone.filter(it => not it.is_closed).flat_map(it => it.mark_ids))
  shapes = alone.filter(it => it.is_closed) + [false, true].flat_map(is_given => {
    shapes_of(marks.filter(mark => open.has(mark.id) and mark.is_given == is_given))
  })

  pieces = shapes.map(shape => {
    // Only the first is needed here, but the claim rests on finding them all.
    made_of = shape.mark_ids.map(id => by_id.get(id) else panic("A shape is made of these marks."))
    first = made_of[0]
    Piece { id: first.id, face: first.face, shape, is_given: first.is_given, offset: first.offset }
  })

  pieces.sorted_by(it => it.id)
}

pub spec fn is_made_of(piece: Piece, marks: [Mark]) -> Bool {
  (any mark in marks { mark.face == piece.face }) and every id in piece.shape.mark_ids {
    any mark in marks { mark.id == id }
  }
}

pub fn ids_of(pieces: [Piece]) -> List<Int> {
  claim every id in result { has_id(pieces, id) }

  pieces.flat_map(it => it.shape.mark_ids)
}

pub spec fn has_id(pieces: [Piece], id: Int) -> Bool {
  any piece in pieces { piece.shape.mark_ids.has(id) }
}

pub fn Piece.contains_middle_of(self, other: Piece) -> Bool {
  @shape.outline.contains(other.shape.outline.middle())
}

pub fn Piece.may_be_face(self) -> Bool { @shape.is_closed and @shape.may_be(:head) }

// Whether it could be a second head, if only as an open jaw, were the ring a head.
pub fn Piece.may_be_head_beside(self, ring: Piece) -> Bool {
  @id != ring.id and @shape.may_be(:head) and @shape.is_curled() and not @contains_middle_of(ring)
}

// What these pieces would make, were it their head.
pub fn Piece.makings(self, inside: [Piece]) -> Makings {
  guess.makings_in(@shape.area, inside.map(it => it.shape))
}

// What the pieces in it would make, without those that the ring has more right to.
pub fn Piece.makings_beside(self, ring: Piece, pieces: [Piece]) -> Makings {
  @makings(pieces_in(self, pieces, [ring.shape.outline]))
}

// Whether a loop among these marks has a face in it, even one that isn't read as the head.
pub fn has_face_in_loop(marks: [Mark]) -> Bool {
  pieces = pieces_of(marks)
  pieces.any(it => it.may_be_face() and it.makings(pieces_in(it, pieces, [])) == :face)
}

// The pieces in a ring, apart from those that another head has more right to.
pub fn pieces_in(ring: Piece, pieces: [Piece], heads: [Outline]) -> List<Piece> {
  claim every piece in result {
    every id in piece.shape.mark_ids { has_id(pieces, id) }
  }

  pieces.filter(it => {
    line = it.shape.outline
    ring.shape.outline.encloses(line) and not heads.any(head => keeps(head, line, ring.shape))
  })
}

// A head keeps all that's in it from a ring that goes round it, or that's too thin to be a head.
// Where two heads only overlap, a piece belongs to the one that it's further into.
fn keeps(head: Outline, piece: Outline, ring: Shape) -> Bool {
  if not head.contains(piece.middle()) { return false }
  if ring.outline.contains(head.middle()) or not ring.is_stout() { return true }
  if head.contains(ring.outline.middle()) { return false }
  head.remoteness(piece) < ring.outline.remoteness(piece)
}
