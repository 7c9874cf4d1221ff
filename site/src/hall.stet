// The measurements of the arrivals hall, and who is standing in it.
import ./drawing { Drawing, Mark, traveler }
import ./geometry { Area, Vector }
import ./puppet { Puppet, is_made_from }

pub const width = 4000.0
pub const height = 2600.0
pub const whole = Area { left: 0.0, top: 0.0, right: width, bottom: height }

// Faces are drawn above the rail, and the traveler walks below it.
pub const barrier_start = 700
pub const barrier_end = 4000
pub const barrier_top = 1580
pub const rail = F64(barrier_top)

pub const behind_barrier = Area {
  left: F64(barrier_start),
  top: 0.0,
  right: F64(barrier_end),
  bottom: rail,
}

// The traveler's place is a distance across the hall, from the doors to the far end.
pub const doors = 340
pub const far_end = 3680
pub type Place = Int where doors <= it <= far_end

// The traveler's face is drawn round this spot, and then carried to wherever they are.
pub const traveler_spot = Vector { x: 2000.0, y: 1000.0 }

// Where a face is put if the person doesn't choose: a front row, and then a row that peers over it.
pub const front_row: List<Vector> = [
  Vector { x: 1020.0, y: 1060.0 },
  Vector { x: 1680.0, y: 950.0 },
  Vector { x: 2340.0, y: 1170.0 },
  Vector { x: 3000.0, y: 990.0 },
  Vector { x: 3640.0, y: 1080.0 },
]

const back_row: List<Vector> = [
  Vector { x: 2600.0, y: 620.0 },
  Vector { x: 3360.0, y: 570.0 },
  Vector { x: 1240.0, y: 570.0 },
]

pub data Person { key face: Int, puppet: Puppet, is_family: Bool }

// Everyone behind the barrier, from left to right. What they hold is no part of them.
pub fn crowd_of(drawing: Drawing) -> List<Person> {
  // Each face that has a mark is there once, apart from the traveler's and the banners.
  claim every mark in drawing.marks {
    mark.face == traveler or mark.is_held() or any person in result { person.face == mark.face }
  }

  claim are_distinct(result)
  claim every person in result { drawing.is_person(person.face) }

  // Everyone is made of their own marks, and has their own heart.
  claim every person in result {
    person.puppet.is_made_of(drawing.features_of(person.face))
      and person.is_family == drawing.family.has(person.face)
  }

  var crowd = List<Person>()
  faces = Set.of(drawing.marks.filter(mark => not mark.is_held()).map(mark => mark.face))
  prove every mark in drawing.marks { mark.is_held() or faces.has(mark.face) }
  for face in faces {
    invariant every person in crowd { not _rest.has(person.face) }
    invariant every other in faces {
      other == traveler or _rest.has(other) or any person in crowd { person.face == other }
    }

    if face == traveler { continue }
    puppet = Puppet.of(drawing.features_of(face)) else panic("A face has at least one mark.")
    crowd.push(Person { face, puppet, is_family: drawing.family.has(face) })
  }

  crowd.sorted_by(person => person.x())
}

// Whether no two have the same face, and none has the traveler's.
pub spec fn are_distinct(crowd: [Person]) -> Bool {
  every later, person in crowd {
    person.face != traveler and every earlier in 0..later { crowd[earlier].face != person.face }
  }
}

pub spec fn is_in(crowd: [Person], face: Int) -> Bool {
  any person in crowd { person.face == face }
}

// The traveler's face. It's none if they haven't been given one.
pub fn traveler_of(drawing: Drawing) -> Puppet? {
  claim (result is none) == every mark in drawing.marks { mark.face != traveler }
  claim if result is some(puppet) { puppet.is_made_of(drawing.marks_of(traveler)) }

  Puppet.of(drawing.marks_of(traveler))
}

// The rule from end to end: a mark is one part of its own face, and is in nobody else's. A Held one
// is in no face of the crowd, but in its owner's load (holding.stet).
pub proof fn each_mark_is_shown_once(drawing: Drawing, mark: Mark) {
  require drawing.marks.has(mark)

  claim if traveler_of(drawing) returns some(puppet) {
    if mark.face == traveler { shows_once(puppet, mark) } else { leaves_out(puppet, mark) }
  }

  claim if crowd_of(drawing) returns crowd {
    every person in crowd {
      if mark.face == person.face and not mark.is_held() {
        shows_once(person.puppet, mark)
      } else {
        leaves_out(person.puppet, mark)
      }
    }
  }
}

spec fn shows_once(puppet: Puppet, mark: Mark) -> Bool {
  any at, part in puppet.parts {
    is_made_from(part, mark) and every i, other in puppet.parts { i == at or other.id != mark.id }
  }
}

spec fn leaves_out(puppet: Puppet, mark: Mark) -> Bool {
  every part in puppet.parts { part.id != mark.id }
}

pub fn Person.x(self) -> Int { @puppet.head.center().rounded().x }

// Whoever is lower is nearer. But a loop that goes round people is behind them, or it would hide
// them.
pub fn back_to_front(crowd: [Person]) -> List<Person> {
  crowd.sorted_by(person => {
    head = person.puppet.head
    (-crowd.count(other => would_hide(head, other.puppet.head)), head.center().rounded().y)
  })
}

fn would_hide(head: Area, other: Area) -> Bool {
  head.contains(other.center()) and head.is_larger_than(other)
}

pub fn free_spot(crowd: [Person]) -> Vector? { first_gap(front_row + back_row, crowd) }
pub fn gap_in_front(crowd: [Person]) -> Vector? { first_gap(front_row, crowd) }

// The first spot with room for another head, if there is one.
fn first_gap(spots: [Vector], crowd: [Person]) -> Vector? {
  spots.first_where(spot => {
    not crowd.any(person => person.puppet.head.overlaps(Area.centered(spot, 300.0, 260.0)))
  })
}

pub const widest_heart = 240

// The middle of a heart stays between these, so that even the widest is clear of the barrier's
// ends.
const heart_margin = 10
const first_heart = barrier_start + heart_margin + widest_heart / 2
const last_heart = barrier_end - heart_margin - widest_heart / 2

// How much of the barrier each heart takes up, with its ring and all that can be tapped. They
// shrink when there's no longer room for them all.
pub fn heart_width(count: Size) -> Int {
  claim result * count <= last_heart - first_heart
  claim if count <= 12 { result == 240 }
  claim if count <= 30 { result >= 100 }
  claim if count <= 3000 { result >= 1 }

  min(widest_heart, (last_heart - first_heart) / max(count, 1))
}

// Where each person's heart goes on the barrier. It's under them, unless another is in the way.
pub fn heart_places(crowd: [Person]) -> List<Int> {
  // Everyone has one, all of it is on the barrier, and none covers another.
  claim result.size == crowd.size
  claim every place in result {
    barrier_start <= place - widest_heart / 2 and place + widest_heart / 2 <= barrier_end
  }

  claim every later in 0..result.size {
    every earlier in 0..later { result[later] - result[earlier] >= heart_width(crowd.size) }
  }

  spacing = heart_width(crowd.size)
  var places = List<Int>(), least = first_heart
  for i, person in crowd {
    place = min(max(person.x(), least), last_heart - spacing * (crowd.size - 1 - i))
    places.push(place)
    least = place + spacing
  }

  places
}

// Where the traveler's feet are. They come forward from the doors, and then walk straight across.
pub fn footing(place: Place) -> Vector {
  to_go = (1.0 - F64(place - doors) / 700.0).clamp(0.0, 1.0)
  Vector { x: F64(place), y: 2520.0 - 630.0 * to_go * to_go }
}

pub fn traveler_area(place: Place) -> Area {
  Area.centered(footing(place) - Vector { y: 450.0 }, 520.0, 940.0)
}
