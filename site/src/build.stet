// The measurements of the body under a head, and where its hands are.
import math { tau }
import ./geometry { Area, Vector }
import ./hall { Person }
import ./pose { Pose, full, rest }
import ./puppet { stature }

// These are a grown-up's. An arm is measured from the shoulder to the middle of the hand.
const arm_length = 345.0
pub const hand_radius = 50.0

// `neck` is the place under the chin, `scale` is 1 for a grown-up, and `half` is half of the coat's
// width.
pub data Build { neck: Vector, scale: F64, half: F64 }

pub data Arm { shoulder: Vector, hand: Vector }

pub fn Build.of(head: Area, pose: Pose) -> Build {
  scale = F64(stature(head)) / F64(full)
  hop = 0.04 * scale * F64(pose.lift)
  Build {
    neck: Vector { x: head.center().x, y: min(head.bottom, hall.rail) - hop },
    scale,
    half: (0.42 * head.width()).clamp(120.0 * scale, 260.0),
  }
}

// `side` is -1 for the one on the left, and 1 for the other.
fn Build.shoulder(self, side: Int) -> Vector {
  @neck + Vector { x: F64(side) * (@half - 50.0 * @scale), y: 100.0 * @scale }
}

// Where the middle of a hand may be, if all of it is to be seen.
fn Build.room(self) -> Area { hall.whole.grown(-1.3 * hand_radius * @scale) }

// The arms go up in delight, and wave with each hop.
pub fn Build.free_arm(self, side: Int, pose: Pose) -> Arm {
  degrees = 12.0 + F64(pose.delight) / F64(full) * (112.0 + F64(pose.lift) / 50.0)
  angle = tau * degrees / 360.0
  shoulder = @shoulder(side)
  reach = Vector { x: F64(side) * angle.sin(), y: angle.cos() } * (arm_length * @scale)

  // At the hall's edge it's drawn in along its length, or the hand would go behind the head.
  across = @room().nearest(shoulder + reach).x - shoulder.x
  Arm { shoulder, hand: @room().nearest(shoulder + reach * (across / reach.x).clamp(0.25, 1.0)) }
}

pub fn Build.arm_to(self, side: Int, place: Vector) -> Arm {
  Arm { shoulder: @shoulder(side), hand: @room().nearest(place) }
}

// How far away a place is, in lengths of that arm.
pub fn Build.stretch_to(self, side: Int, place: Vector) -> F64 {
  @shoulder(side).distance_to(place) / (arm_length * @scale)
}

// For each of the crowd, the side of their coat that a ribbon from their heart goes to: -1, 0 or 1,
// away from those whom they overlap. It's none if the heart is under them and nobody else.
pub fn ribbon_sides(crowd: [Person], heart_places: [Int]) -> List<Int?> {
  bodies = crowd.map(person => Build.of(person.puppet.head, rest))
  List.filled_by(crowd.size, i => {
    body = bodies[i]
    before = bodies[..i].any(other => other.overlaps(body))
    after = bodies[i + 1..].any(other => other.overlaps(body))
    is_aside = (F64(heart_places[i]) - body.neck.x).abs() > body.half / 2.0
    if before != after {
      some(if before { 1 } else { -1 })
    } else if before or is_aside {
      some(0)
    } else {
      none
    }
  })
}

fn Build.overlaps(self, other: Build) -> Bool {
  (@neck.x - other.neck.x).abs() < @half + other.half
}

// Where a ribbon is pinned. It's above the rail even if the coat isn't.
pub fn Build.lapel(self, side: Int) -> Vector {
  Vector {
    x: @neck.x + 0.66 * F64(side) * @half,
    y: min(@neck.y + 135.0 * @scale, hall.rail - 50.0),
  }
}
