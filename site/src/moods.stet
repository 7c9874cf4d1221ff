// What each face wants to be doing, given where the traveler is and how long it has waited.
import math { tau }
import ./hall { Person, Place }
import ./pose { Amount, Pose, Swing, full }

// Family begin to smile when the traveler is this far short of them, and are beaming by the second.
const first_glimpse = 900
const in_plain_sight = 450

// Until they've taken a step, the traveler is behind frosted glass.
pub fn is_out(traveler: Place) -> Bool { traveler > hall.doors }

// Someone who has been found stays found, however far past them the traveler walks.
pub fn has_found(x: Int, is_family: Bool, traveler: Place) -> Bool {
  // Nobody in the hall is out of the traveler's reach.
  claim if is_family and x <= 4000 and traveler == hall.far_end { result }

  is_family and is_out(traveler) and x - traveler <= in_plain_sight
}

// The pose for someone who stands at `x`. `time` is their own clock, in milliseconds.
pub fn greeter_pose(x: Int, is_family: Bool, traveler: Place, time: Size) -> Pose {
  claim if not is_family or traveler == hall.doors { result.delight == 0 }
  claim if is_family and traveler > hall.doors and traveler >= x - 450 {
    result.delight == full and result.worry == 0
  }

  // Those who are counted as having found the traveler are the ones who beam.
  claim (result.delight == full) == has_found(x, is_family, traveler)

  // Once the traveler is out, everyone looks their way.
  claim if traveler > hall.doors and traveler < x { result.look_x < 0 }
  claim if traveler > hall.doors and traveler > x { result.look_x > 0 }

  blink = blink_at(time)
  if not is_out(traveler) { return Pose { ..waiting_pose(time), delight: 0, blink } }

  look_x = swing(2 * (traveler - x))
  watching = Pose { look_x, look_y: full - look_x.abs() / 2, tilt: look_x / 3, blink }
  if not is_family {
    // It wasn't who they were waiting for.
    return Pose { ..watching, worry: amount(traveler - x - in_plain_sight) * 3 / 4 }
  }

  delight = amount((first_glimpse - (x - traveler)) * full / (first_glimpse - in_plain_sight))
  if delight < full {
    return Pose { ..watching, search: full - delight, lift: (full - delight) / 2, delight }
  }

  Pose { ..watching, look_y: 300, delight, lift: wave(time, 520).abs(), tilt: wave(time, 2080) / 2 }
}

// The traveler looks about until somebody has found them.
pub fn traveler_pose(crowd: [Person], traveler: Place, time: Size) -> Pose {
  claim if any person in crowd { has_found(person.x(), person.is_family, traveler) } {
    result.delight == full and result.worry == 0
  } else {
    result.delight == 0
  }

  blink = blink_at(time)
  found = crowd.filter(person => has_found(person.x(), person.is_family, traveler))
  if found.min_by(person => (person.x() - traveler).abs()) is some(nearest) {
    return Pose { look_x: swing(2 * (nearest.x() - traveler)), look_y: -400, delight: full, blink }
  }

  if traveler == hall.far_end { return Pose { look_x: -600, worry: full, blink } }
  Pose { look_x: wave(time, 2600), look_y: -400, search: full, blink }
}

// The expressions that can be tried out in the close-up.
pub table Rehearsal | label: Str {
  rest              | "As drawn"
  blink             | "Blink"
  glance            | "Glance"
  worry             | "Worry"
  delight           | "Delight"
}

pub fn Rehearsal.pose(self, time: Size) -> Pose {
  match self {
    :rest => pose.rest
    :blink => Pose { blink: if time % 1200 < 400 { full } else { 0 } }
    :glance => Pose { look_x: if time % 2000 < 1000 { -full } else { full }, search: 500 }
    :worry => Pose { worry: full }
    :delight => Pose { delight: full }
  }
}

// What people do while they wait, each for a beat, over and over.
const waiting = [
  Pose { look_x: -900, tilt: -200 },                            // They watch the doors,
  Pose { look_x: -full, search: full, lift: 800, tilt: -700 },  // crane to see,
  Pose { look_x: 800, search: full, lift: 600, tilt: 400 },     // look the other way,
  Pose {},
  Pose { look_x: -300, look_y: -full, search: 400 },  // check the board,
  Pose { look_y: 600, worry: full, tilt: 300 },       // and fret.
  Pose { look_x: -800, worry: full },
  Pose {},
]

const beat = 1700

fn waiting_pose(time: Size) -> Pose { waiting[time / beat % waiting.size] }

// Two rhythms that don't divide each other keep the blinks from being regular.
fn blink_at(time: Size) -> Amount {
  if time % 4300 >= 4140 or time % 9700 >= 9540 { full } else { 0 }
}

fn wave(time: Size, period: Size) -> Swing {
  (F64(full) * (tau * F64(time) / F64(period)).sin()).to_int_clamped(-full, full)
}

fn swing(size: Int) -> Swing { size.clamp(-full, full) }
fn amount(size: Int) -> Amount { size.clamp(0, full) }

test "while they wait, people blink, glance both ways, search, worry and rest" {
  poses = List.filled_by(300, step => greeter_pose(2000, true, hall.doors, step * 50))
  expect poses.any(it => it.blink == full) and poses.any(it => it == pose.rest)
  expect poses.any(it => it.look_x > 0) and poses.any(it => it.look_x < 0)
  expect poses.any(it => it.search == full) and poses.any(it => it.worry == full)
}

test "a stranger's face falls once the traveler is well past" {
  poses = [1500, 2450, 2950, 3450].map(traveler => greeter_pose(2000, false, traveler, 0))
  expect poses.map(it => it.worry) == [0, 0, 375, 750]
}

test "family search as the traveler nears, and the smile grows" {
  poses = [1000, 1325, 1550].map(traveler => greeter_pose(2000, true, traveler, 0))
  expect poses.map(it => (it.search, it.delight)) == [(1000, 0), (500, 500), (0, 1000)]
}

test "those who are counted as having found the traveler are the ones who beam" (
  x: u16,
  is_family: Bool,
  traveler: Place,
) {
  expect has_found(x, is_family, traveler)
    == (greeter_pose(x, is_family, traveler, 0).delight == full)
}
