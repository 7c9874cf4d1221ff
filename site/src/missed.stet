// Compares the drawing as it is `now` with the one that was `seen`, as a tab must if it has missed
// a change. Ids and face numbers aren't enough, since Undo and a kept gift give them new meanings.
import ./drawing { Drawing, Edit, Mark, touches, traveler }
import ./geometry { Point }

// An edit may only be made if it's still about the same marks or the same person.
pub fn is_safe_to_apply(change: Edit, now: Drawing, seen: Drawing) -> Bool {
  claim if now == seen { result }

  // A mark that hasn't been seen is never erased, corrected, moved or taken from its owner.
  claim if result {
    every mark in now.marks { shows(seen, mark) or not touches(change, mark) }
  }

  match change {
    :correct(id, _) | :erase(id) | :hand_over(id, _) =>
      now.marks.all(mark => mark.id != id or shows(seen, mark))
    :erase_face(face) | :merge(face, _) | :shift(face, _) =>
      now.marks.all(mark => mark.face != face or shows(seen, mark))
    :draw(face, _, _) | :draw_held(face, _, _) | :set_family(face, _) =>
      not is_someone_else(face, now, seen)
    :give(lot, to, _) => now.marks.all(mark => not lot.has(mark) or shows(seen, mark))
      and not is_someone_else(to, now, seen)
  }
}

// Whether the face's number has gone to someone who has none of the marks that were seen.
pub fn is_someone_else(face: Int, now: Drawing, seen: Drawing) -> Bool {
  face != traveler
    and now.marks.any(mark => mark.face == face)
    and not now.marks.any(mark => mark.face == face and version_of(seen, mark) is not none)
}

// How far a face has been shifted since it was seen. That's nowhere if it wasn't.
pub fn shift_since(face: Int, now: Drawing, seen: Drawing) -> Point {
  for mark in now.marks {
    if mark.face == face and version_of(seen, mark) is some(earlier) {
      return mark.offset.minus(earlier.offset)
    }
  }

  Point {}
}

// The same mark of the same face, wherever a shift has taken it.
fn version_of(picture: Drawing, mark: Mark) -> read Mark? {
  picture.marks.first_where(it => {
    it.id == mark.id and it.face == mark.face and it.as_drawn() == mark.as_drawn()
  })
}

fn shows(picture: Drawing, mark: Mark) -> Bool {
  picture.marks.any(it => it.id == mark.id and it.face == mark.face and it.stroke == mark.stroke)
}
