// How far someone can be moved behind the barrier, and how the hall looks on the way.
import ./carrying { Grip }
import ./drawing { Drawing, Mark, are_shifted, is_shifted }
import ./geometry { Point }
import ./hall { Person }
import ./holding { Load }
import ./reading { read_face, shifts_change_no_role }

// As much of the move as takes no point out from behind the barrier, or further out than it is.
pub fn within_room(marks: [Mark], wanted: Point) -> Point {
  claim every mark in marks {
    every point in mark.stroke { is_no_further_out(point, result) }
  }

  // It goes the way that's wanted, and only falls short if some point has reached that edge.
  claim min(wanted.x, 0) <= result.x <= max(wanted.x, 0)
  claim min(wanted.y, 0) <= result.y <= max(wanted.y, 0)
  claim is_stopped_only_by_edges(marks, wanted, result)

  var offset = wanted
  for mark in marks {
    for point in mark.stroke {
      offset = Point {
        x: cut_short(offset.x, point.x, hall.barrier_start, hall.barrier_end),
        y: cut_short(offset.y, point.y, 0, hall.barrier_top),
      }
    }
  }

  offset
}

spec fn is_no_further_out(point: Point, offset: Point) -> Bool {
  min(point.x, 700) <= point.x + offset.x <= max(point.x, 4000)
    and min(point.y, 0) <= point.y + offset.y <= max(point.y, 1580)
}

spec fn is_stopped_only_by_edges(marks: [Mark], wanted: Point, offset: Point) -> Bool {
  (offset.x == wanted.x or any mark in marks {
    any point in mark.stroke {
      if wanted.x < 0 { point.x + offset.x <= 700 } else { point.x + offset.x >= 4000 }
    }
  })
    and (offset.y == wanted.y or any mark in marks {
      any point in mark.stroke {
        if wanted.y < 0 { point.y + offset.y <= 0 } else { point.y + offset.y >= 1580 }
      }
    })
}

// What a move can never do: bend a mark, change its role or owner, touch anyone else's, or change
// who's family.
pub fn moving_does_no_harm(before: Drawing, face: Int, wanted: Point) -> ProofOnly<Bool> {
  claim result

  var after = copy before
  after.apply(:shift(face, wanted))
  offset = within_room(before.marks_of(face), wanted)
  spec keeps_marks = shifts_only(face, before.marks, after.marks, offset)
  spec keeps_family = every mark in before.marks {
    mark.correction == :held or after.family.has(mark.face) == before.family.has(mark.face)
  }

  proof own_marks_are_shifted(face, before.marks, after.marks, offset)
  proof shifts_change_no_role(before.marks_of(face), after.marks_of(face), offset)
  (was, now) = (read_face(before.marks_of(face)), read_face(after.marks_of(face)))
  spec keeps_roles = now.size == was.size and every i, one in now { one.role == was[i].role }
  proof_only(keeps_marks and keeps_family and keeps_roles)
}

spec fn shifts_only(face: Int, before: [Mark], after: [Mark], offset: Point) -> Bool {
  after.size == before.size and every i, mark in before {
    if mark.face == face { is_shifted(mark, after[i], offset) } else { after[i] == mark }
  }
}

proof fn own_marks_are_shifted(face: Int, before: [Mark], after: [Mark], offset: Point) {
  require shifts_only(face, before, after, offset)
  claim are_shifted(
    before.filter(it => it.face == face),
    after.filter(it => it.face == face),
    offset,
  )

  if not before.is_empty() {
    own_marks_are_shifted(face, before[..before.size - 1], after[..after.size - 1], offset)
  }
}

fn cut_short(step: Int, from: Int, low: Int, high: Int) -> Int {
  step.clamp(min(low - from, 0), max(high - from, 0))
}

// Reading a large face again would be too slow for a drag, so these shift what was read before.
pub fn shifted_crowd(take crowd: List<Person>, face: Int, offset: Point) -> List<Person> {
  for edit person in crowd {
    if person.face != face { continue }
    person.puppet.head = person.puppet.head.shifted(offset)
    for edit part in person.puppet.parts { part.home = part.home.map(point => point.plus(offset)) }
  }

  crowd.sort_by(person => person.x())
  crowd
}

pub fn shifted_loads(loads: [Load], face: Int, offset: Point) -> List<Load> {
  loads.map(load => if load.face != face {
    load
  } else {
    Load {
      face,
      marks: load.marks.map(mark => mark.shifted(offset)),
      area: load.area.shifted(offset),
      papers: load.papers.map(paper => paper.shifted(offset)),
      bearer: load.bearer?.shifted(offset),
      grip: load.grip.map(grip => Grip { ..grip, place: grip.place + offset.vector() }),
    }
  })
}
