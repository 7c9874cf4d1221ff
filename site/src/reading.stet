// Gives every mark of a face its one role. The guesses are only proposals, and a correction wins.
import ./drawing { Mark, Role, are_shifted, shifted }
import ./geometry { Area, Point }
import ./guess
import ./outlines { Outline }
import ./shape { shapes_of }

pub data ReadMark { mark: Mark, role: Role }

pub fn read_face(marks: [Mark]) -> List<ReadMark> {
  // No mark is left out or read twice, and none is changed.
  claim result.size == marks.size
  claim every i in 0..marks.size { result[i].mark == marks[i] }
  claim every i in 0..marks.size {
    if marks[i].correction is some(role) { result[i].role == role }
  }

  // Held is never guessed.
  claim every i in 0..marks.size { (result[i].role == :held) == (marks[i].correction == :held) }

  // A mark that's set to Eye or Mouth only steers the guess for the extras, and for its rim.
  features = unshifted(unheld(marks))
  plain = guesses_by_id(unsteered(features))
  is_steered = features.any(mark => guess.only_adds(mark.correction))
  steered = if is_steered { guesses_by_id(features) } else { Map<Int, Role>() }
  rims = rims_in(features)
  marks.map(mark => {
    first = plain.get(mark.id) else :extra
    is_open = first == :extra or (first == :eye and rims.has(mark.id))
    guessed = if is_open { steered.get(mark.id) else :extra } else { first }
    ReadMark { mark, role: mark.correction else guessed }
  })
}

// Setting marks to Eye or Mouth takes no role from the others, except that a rim may cease to be
// an eye.
pub proof fn eye_and_mouth_only_add(marks: [Mark]) {
  claim if read_face(marks) returns face and read_face(unsteered(marks)) returns plain {
    every i, mark in marks {
      is_rim = plain[i].role == :eye and rims_in(unshifted(unheld(marks))).has(mark.id)
      mark.correction is not none
        or plain[i].role == :extra
        or is_rim
        or face[i].role == plain[i].role
    }
  }

  in_either_order(marks)
  prove unshifted(unsteered(unheld(marks))) == unsteered(unshifted(unheld(marks)))
  prove unsteered(unshifted(unheld(unsteered(marks)))) == unsteered(unshifted(unheld(marks)))
}

proof fn in_either_order(marks: [Mark]) {
  claim unheld(unsteered(marks)) == unsteered(unheld(marks))

  if not marks.is_empty() { in_either_order(marks[..marks.size - 1]) }
}

// Every other mark has the role that it would have if the Held ones weren't there.
pub proof fn held_marks_change_no_role(marks: [Mark]) {
  claim if read_face(marks) returns face
      and read_face(marks.filter(mark => mark.correction != :held)) returns alone {
    every one in face {
      every other in alone { one.mark != other.mark or one.role == other.role }
    }
  }

  prove unheld(marks.filter(mark => mark.correction != :held)) == unheld(marks)
}

// Every mark has the role that it had before its face was shifted.
pub proof fn shifts_change_no_role(before: [Mark], after: [Mark], offset: Point) {
  require are_shifted(before, after, offset)

  claim if read_face(before) returns was and read_face(after) returns face {
    every i, one in face { one.role == was[i].role }
  }

  unheld_are_shifted(before, after, offset)
  prove unshifted(unheld(before)) == unshifted(unheld(after))
}

proof fn unheld_are_shifted(before: [Mark], after: [Mark], offset: Point) {
  require are_shifted(before, after, offset)
  claim are_shifted(unheld(before), unheld(after), offset)

  if not before.is_empty() {
    unheld_are_shifted(before[..before.size - 1], after[..after.size - 1], offset)
  }
}

fn unheld(marks: [Mark]) -> List<Mark> { marks.filter(mark => not mark.is_held()) }

// Fractions round differently from place to place, which can tip a close guess. So a face is always
// read where its first mark was drawn.
fn unshifted(marks: [Mark]) -> List<Mark> {
  back = Point {}.minus(marks.first()?.offset else Point {})
  marks.map(mark => Mark { ..mark, stroke: shifted(mark.stroke, back), offset: Point {} })
}

// The marks as they'd be if none were set to Eye or Mouth.
fn unsteered(marks: [Mark]) -> List<Mark> {
  claim result.size == marks.size
  claim every i, mark in marks {
    result[i]
      == if mark.correction == :eye or mark.correction == :mouth {
        Mark { ..mark, correction: none }
      } else {
        mark
      }
  }

  marks.map(mark => if guess.only_adds(mark.correction) {
    Mark { ..mark, correction: none }
  } else {
    mark
  })
}

// The ids of the loops that go round a mark that's set to Eye, as the rims of glasses do.
fn rims_in(marks: [Mark]) -> Set<Int> {
  eyes = marks.filter(mark => mark.correction == :eye).map(mark => Outline.of([mark.stroke]))
  if eyes.is_empty() { return Set() }

  rims = shapes_of(unsteered(marks)).filter(shape => {
    shape.is_closed and eyes.any(eye => shape.outline.encloses(eye))
  })

  Set.of(rims.flat_map(shape => shape.mark_ids))
}

fn guesses_by_id(marks: [Mark]) -> Map<Int, Role> {
  claim every _, role in result { role != :held }

  shapes = shapes_of(marks)
  var guesses = Map<Int, Role>()
  for at, role in guess.roles_of(shapes) {
    for id in shapes[at].mark_ids { guesses[id] = role }
  }

  guesses
}

// The area that the marks with this role cover, or none if there aren't any.
pub fn area_of(face: [ReadMark], role: Role) -> Area? {
  Area.covering(face.filter(it => it.role == role).map(it => Area.around(it.mark.stroke)))
}

// Where the head is, whether or not it has an outline. A banner has none, so the whole of it stands
// in. It's none if nothing has been drawn.
pub fn head_of(face: [ReadMark]) -> Area? {
  features = face.filter(it => it.role != :held)
  everything =
    Area.covering(features.map(it => Area.around(it.mark.stroke))) else return area_of(face, :held)
  area_of(face, :head) else guess.imagined_head(everything)
}
