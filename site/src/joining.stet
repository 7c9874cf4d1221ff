// Eyes that are drawn first may be taken for two people. A head that's then drawn round several
// people, none of them finished, makes one person of them.
import ./drawing { Drawing, Stroke, traveler }
import ./geometry { Point }
import ./guess { is_head_like }
import ./hall { Person, is_in }
import ./pieces { has_face_in_loop }
import ./shape { Shape, loop_closed_by }

// The stroke is `face`'s, and the `others` become part of them.
pub data Joining { face: Int, others: List<Int> }

// It's none unless the stroke is a head round someone, or closes one. `shape` is the stroke's.
pub fn joined_by(stroke: Stroke, shape: Shape, picture: Drawing, crowd: [Person]) -> Joining? {
  claim if result is some(joining) {
    is_in(crowd, joining.face) and every other in joining.others {
      is_in(crowd, other) and not wears_given_mark(picture, other)
    }
  }

  inside = faces_taken_in(stroke, shape, picture, crowd)
    .filter(face => not has_face_in_loop(picture.features_of(face)))
  face = try keeper_among(inside, picture)
  Joining { face, others: inside.filter(other => may_join(other, face, picture)) }
}

fn faces_taken_in(stroke: Stroke, shape: Shape, picture: Drawing, crowd: [Person]) -> List<Int> {
  claim every face in result { is_in(crowd, face) }

  if is_head_like(shape) {
    return unfinished_group_in(shape, crowd) else fragments_in(shape, crowd)
  }

  if shape.is_closed { return [] }

  // A head in two halves takes in no fragments, since the first may have made someone look like
  // one.
  halves = picture.marks.filter(mark => mark.face != traveler and mark.correction is none)
  head = loop_closed_by(stroke, halves) else return []
  if is_head_like(head) { unfinished_group_in(head, crowd) else [] } else { [] }
}

// Everyone in the head, if there are several and none is finished. That includes anyone who has
// its first half for their outline.
fn unfinished_group_in(head: Shape, crowd: [Person]) -> List<Int>? {
  claim if result is some(faces) {
    every face in faces { is_in(crowd, face) }
  }

  if crowd.any(it => is_finished_in(it, head)) { return none }
  faces = crowd.filter_map(it => {
    is_inside = is_fragment(it, head)
      or head.outline.encloses(it.puppet.paper())
      or it.puppet.has_as(:head, head.mark_ids)
    if is_inside { it.face } else { none }
  })

  if faces.size >= 2 { faces } else { none }
}

// The fragments in the head, which may be a finished face that has lacked only an outline. But a
// loop round two who are finished is a garland, and no head of theirs.
fn fragments_in(head: Shape, crowd: [Person]) -> List<Int> {
  claim every face in result { is_in(crowd, face) }

  has_couple = crowd.count(it => is_finished_in(it, head)) >= 2
  crowd
    .filter(it => is_fragment(it, head) and not (has_couple and it.puppet.is_finished))
    .map(it => it.face)
}

// Whether they're in the head's box, and have no outline or only the makings of an eye.
fn is_fragment(person: Person, head: Shape) -> Bool {
  own = person.puppet.head
  is_small = person.puppet.parts.size <= 3 and own.span() < 0.6 * head.area.span()
  (is_small or not person.puppet.has(:head)) and head.area.contains(own.center())
}

fn is_finished_in(person: Person, head: Shape) -> Bool {
  person.puppet.is_finished and (is_fragment(person, head) or person.puppet.stands_in(head.outline))
}

// The one whom the rest become part of. A given mark stays with its owner, so they come first. Next
// is someone who hasn't been moved, as the head hasn't.
fn keeper_among(faces: [Int], picture: Drawing) -> Int? {
  claim if result is some(face) { faces.has(face) }

  faces.first_where(face => wears_given_mark(picture, face))
    else faces.first_where(face => picture.marks.any(mark => mark.face == face and mark.is_given))
    else faces.first_where(face => offset_of(picture, face) == Point {})
    else faces.first()
}

// Two people stay two if one has been moved and the other hasn't gone the same way. So do two who
// wear given marks, but one that's Held can be left behind, as a banner.
fn may_join(other: Int, keeper: Int, picture: Drawing) -> Bool {
  other != keeper
    and offset_of(picture, other) == offset_of(picture, keeper)
    and not wears_given_mark(picture, other)
}

pub fn wears_given_mark(picture: Drawing, face: Int) -> Bool {
  picture.marks.any(mark => mark.face == face and mark.is_given and not mark.is_held())
}

fn offset_of(picture: Drawing, face: Int) -> Point? {
  picture.marks.first_where(mark => mark.face == face and not mark.is_held())?.offset
}
