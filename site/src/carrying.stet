// How someone grips what they hold, and raises and waves it.
import math { tau }
import ./build { Arm, Build }
import ./drawing { Mark }
import ./geometry { Area, Vector }
import ./hall
import ./outlines { Outline }
import ./pose { Pose, full, rest }
import ./puppet { head_motion, stature }

// These are a grown-up's, in the hall's units.
const rise = 110.0
const hop = 40.0
const sway = 35.0

// A wave turns a load by no more than this many radians, and swings no point of it further than
// this.
const widest_turn = 0.16
const widest_swing = 130.0

// A load stays here, which leaves room for the width of its lines.
const in_view = Area { left: 20.0, top: 20.0, right: hall.width - 20.0, bottom: hall.rail - 20.0 }

// Which hand holds on, and where on the drawing.
pub data Grip { side: Int, place: Vector }

// It's none if no arm can reach. A hand goes where it can be seen, and where the arm is at ease.
pub fn grip_on(marks: [Mark], papers: [Outline], head: Area) -> Grip? {
  body = Build.of(head, rest)
  var grips = List<(Bool, Int, Grip)>()
  for mark in marks {
    line = Outline.of([mark.stroke])

    // One side of a paper may count as being inside it.
    is_lettering =
      papers.any(paper => paper.encloses(line) and not paper.points.has(line.points[0]))
    for point in mark.stroke {
      place = point.vector()
      side = if place.x < body.neck.x { -1 } else { 1 }
      stretch = body.stretch_to(side, place)
      if stretch > 1.35 { continue }
      is_hidden = is_lettering or head.contains(place) or place.y > hall.rail
      grips.push(
        (is_hidden, (100.0 * (stretch - 0.8).abs()).to_int_clamped(), Grip { side, place })
      )
    }
  }

  (try grips.min_by(it => (it.0, it.1))).2
}

// A turn about the pivot and then a shift, which is all that ever happens to a load.
pub data Carry { pivot: Vector = Vector {}, radians: F64 = 0.0, shift: Vector = Vector {} }

pub fn Carry.degrees(self) -> F64 { 360.0 * @radians / tau }

pub fn Carry.moved(self, place: Vector) -> Vector {
  (from, sin, cos) = (place - @pivot, @radians.sin(), @radians.cos())
  @pivot + Vector { x: cos * from.x - sin * from.y, y: sin * from.x + cos * from.y } + @shift
}

// How a load that was drawn in `area` is carried by the person with this head and pose.
pub fn carry_of(area: Area, grip: Grip?, head: Area, pose: Pose) -> Carry {
  if pose.delight == 0 { return Carry {} }

  joy = F64(pose.delight) / F64(full)
  wave = joy * (2.0 * F64(pose.tilt) / F64(full)).clamp(-1.0, 1.0)
  pivot = grip?.place else Vector { x: area.center().x, y: area.bottom }

  // It turns little enough to still fit, and is then pushed back from any edge that it has crossed.
  room = in_view.joined(area)
  slack = min(room.width() - area.width(), room.height() - area.height())
  radius = area.corners().map(corner => corner.distance_to(pivot)).max() else panic("It has four.")
  turn = min(widest_turn, min(widest_swing, slack / 2.0) / max(radius, 1.0))
  turned = Carry { pivot, radians: wave * turn }
  taken = Area.covering(area.corners().map(it => Area.centered(turned.moved(it), 0.0, 0.0)))
    else panic("It has four.")

  scale = Build.of(head, pose).scale
  height = min(scale * (rise + hop * F64(pose.lift) / F64(full)), headroom(area, head, pose))
  wanted = Vector { x: wave * sway * scale, y: -joy * height }
  shift = Vector {
    x: min(max(wanted.x, room.left - taken.left), room.right - taken.right),
    y: max(min(wanted.y, room.bottom - taken.bottom), room.top - taken.top),
  }

  Carry { ..turned, shift }
}

// How far a load can rise. A sign on the chest stops just past the chin, or the face would hide it.
fn headroom(area: Area, head: Area, pose: Pose) -> F64 {
  is_under = area.top > head.center().y and area.left < head.right and head.left < area.right
  if not is_under { return F64.infinity() }

  chin = head.bottom + F64(head_motion(pose, stature(head)).y)
  max(area.top, head.bottom) - chin + 0.1 * head.height()
}

// The left arm and the right, one of which may have a grip on something.
pub fn arms_of(body: Build, grip: Grip?, carry: Carry, pose: Pose) -> List<Arm> {
  [-1, 1].map(side => if grip is some(it) and it.side == side {
    body.arm_to(side, carry.moved(it.place))
  } else {
    body.free_arm(side, pose)
  })
}
