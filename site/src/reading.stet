// Gives every mark of a face its one role. The guesses are only proposals, and a correction wins.
import ./drawing { Mark, Role }
import ./geometry { Area }
import ./guess
import ./shape { shapes_of }

pub data ReadMark { mark: Mark, role: Role }

pub fn read_face(marks: [Mark]) -> List<ReadMark> {
  // No mark is left out or read twice, and none is changed.
  claim result.size == marks.size
  claim every i in 0..marks.size { result[i].mark == marks[i] }
  claim every i in 0..marks.size {
    if marks[i].correction is some(role) { result[i].role == role }
  }

  guesses = guesses_by_id(marks)
  marks.map(mark => ReadMark { mark, role: mark.correction else guesses.get(mark.id) else :extra })
}

fn guesses_by_id(marks: [Mark]) -> Map<Int, Role> {
  shapes = shapes_of(marks)
  var guesses = Map<Int, Role>()
  for at, role in guess.roles_of(shapes) {
    for id in shapes[at].mark_ids { guesses[id] = role }
  }

  guesses
}

// The area that the marks with this role cover, or none if there aren't any.
pub fn area_of(face: [ReadMark], role: Role) -> Area? {
  Area.covering(face.filter(it => it.role == role).map(it => Area.around(it.mark.stroke)))
}

// Where the head is, whether or not it has an outline. It's none if nothing has been drawn.
pub fn head_of(face: [ReadMark]) -> Area? {
  everything = try Area.covering(face.map(it => Area.around(it.mark.stroke)))
  area_of(face, :head) else guess.imagined_head(everything)
}
