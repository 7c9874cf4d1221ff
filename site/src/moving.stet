// How far someone can be moved behind the barrier, and how the hall looks on the way.
import ./carrying { Grip }
import ./drawing { Mark }
import ./geometry { Point }
import ./hall { Person }
import ./holding { Load }

// As much of the move as takes no point out from behind the barrier, or further out than it is.
pub fn within_room(marks: [Mark], wanted: Point) -> Point {
  var offset = wanted
  for mark in marks {
    for point in mark.stroke {
      offset = Point {
        x: cut_short(offset.x, point.x, hall.barrier_start, hall.barrier_end),
        y: cut_short(offset.y, point.y, 0, hall.barrier_top),
      }
    }
  }

  offset
}

fn cut_short(step: Int, from: Int, low: Int, high: Int) -> Int {
  step.clamp(min(low - from, 0), max(high - from, 0))
}

// Reading a large face again would be too slow for a drag, so these shift what was read before.
pub fn shifted_crowd(take crowd: List<Person>, face: Int, offset: Point) -> List<Person> {
  for edit person in crowd {
    if person.face != face { continue }
    person.puppet.head = person.puppet.head.shifted(offset)
    for edit part in person.puppet.parts { part.home = part.home.map(point => point.plus(offset)) }
  }

  crowd.sort_by(person => person.x())
  crowd
}

pub fn shifted_loads(loads: [Load], face: Int, offset: Point) -> List<Load> {
  loads.map(load => if load.face != face {
    load
  } else {
    Load {
      face,
      marks: load.marks.map(mark => mark.shifted(offset)),
      area: load.area.shifted(offset),
      papers: load.papers.map(paper => paper.shifted(offset)),
      bearer: load.bearer?.shifted(offset),
      grip: load.grip.map(grip => Grip { ..grip, place: grip.place + offset.vector() }),
    }
  })
}
