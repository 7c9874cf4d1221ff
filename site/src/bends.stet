// How far each point of a mark moves for each part of an expression. The moves are measured from
// the mark's own size and curve, which is what keeps a smile in the style of its drawing.
import ./geometry { Area, Point, Vector }
import ./reading { ReadMark, area_of }
import ./shape { shapes_of }

// The moves that a point makes when each part of a pose is at its full amount.
pub data Bend {
  look_x: Point = Point {},
  look_y: Point = Point {},
  blink: Point = Point {},
  search: Point = Point {},
  worry: Point = Point {},
  delight: Point = Point {},
}

// The features that several marks may make together, and so have to bend as one.
pub type Anatomy { head: Area, eyes: List<Eye>, mouth: Mouth? }

pub fn Anatomy.of(face: [ReadMark], head: Area) -> Anatomy {
  mouth = area_of(face, :mouth).map(area => Mouth.of(face, area, head))
  Anatomy { head, eyes: eyes_of(face, head), mouth }
}

pub fn Anatomy.is_finished(self) -> Bool { @eyes.size >= 2 and @mouth is not none }

// The bend of each point of one of the face's marks.
pub fn Anatomy.bends_of(self, part: ReadMark) -> List<Bend> {
  claim result.size == part.mark.stroke.size

  places = part.mark.stroke.map(point => point.vector())
  own = Area.around(part.mark.stroke)
  match part.role {
    :eye | :pupil => {
      eye = @eyes.first_where(it => it.mark_ids.has(part.mark.id)) else panic("It's in an eye.")
      places.map(place => if part.role == :eye {
        eye.bend(place)
      } else {
        eye.bend_pupil(place, own)
      })
    }
    :brow => places.map(place => bend_brow(place, own, @head))
    :mouth => {
      mouth = @mouth else panic("It's part of the mouth.")
      places.map(place => mouth.bend(place))
    }
    :nose => places.map(_ => turning(@head, 1.2))
    :head | :extra | :held => places.map(_ => Bend {})
  }
}

fn moved(x: F64, y: F64) -> Point { Vector { x, y }.rounded() }

// The features slide across the head as it turns, and those that stick out slide the most.
fn turning(head: Area, depth: F64) -> Bend {
  Bend {
    look_x: moved(0.06 * depth * head.width(), 0.0),
    look_y: moved(0.0, 0.04 * depth * head.height()),
  }
}

data Eye { mark_ids: List<Int>, area: Area, head: Area, has_pupil: Bool = false }

// Each lid, lash and pupil is in one eye. A pupil that has no eye round it is its own.
fn eyes_of(face: [ReadMark], head: Area) -> List<Eye> {
  var eyes = List<Eye>()
  shapes = shapes_of(face.filter(it => it.role == :eye).map(it => it.mark))
  for shape in shapes.sorted_by(it => -it.area.span().to_int_clamped()) {
    if nearest_touching(eyes, shape.area) is some(at)
        and not is_other_eye(eyes[at].area, shape.area) {
      eyes[at].mark_ids += shape.mark_ids
      eyes[at].area = eyes[at].area.joined(shape.area)
    } else {
      eyes.push(Eye { mark_ids: shape.mark_ids, area: shape.area, head })
    }
  }

  var lone_pupils = List<Eye>()
  for pupil in face.filter(it => it.role == :pupil) {
    area = Area.around(pupil.mark.stroke)
    if nearest_touching(eyes, area) is some(at) {
      eyes[at].mark_ids.push(pupil.mark.id)
      eyes[at].area = eyes[at].area.joined(area)
      eyes[at].has_pupil = true
    } else {
      lone_pupils.push(Eye { mark_ids: [pupil.mark.id], area, head, has_pupil: true })
    }
  }

  eyes + lone_pupils
}

fn nearest_touching(eyes: [Eye], mark: Area) -> Int? {
  List
    .filled_by(eyes.size, at => at)
    .filter(at => eyes[at].area.overlaps(mark))
    .min_by(at => eyes[at].area.relative(mark.center()).length())
}

// Two large eyes may touch, but they're side by side and alike.
fn is_other_eye(one: Area, other: Area) -> Bool {
  apart = (one.center().x - other.center().x).abs()
  min(one.span(), other.span()) > 0.6 * max(one.span(), other.span()) and apart > 0.6 * one.width()
}

fn Eye.bend(self, place: Vector) -> Bend {
  from_middle = place - @area.center()
  Bend {
    ..turning(@head, if @has_pupil { 0.8 } else { 1.35 }),
    blink: (@narrowed(place, openness: 0.0, sag: 0.22) - place).rounded(),
    search: (from_middle * 0.16).rounded(),
    worry: moved(0.0, 0.1 * from_middle.y + 0.012 * @head.height()),
    delight: (
      @narrowed(place, openness: if @has_pupil { 0.68 } else { 0.12 }, sag: -0.55) - place
    ).rounded(),
  }
}

// A pupil goes with its eye, and roams in the room that the eye leaves it.
fn Eye.bend_pupil(self, place: Vector, pupil: Area) -> Bend {
  bend = @bend(place)
  room_x = max(0.0, min(pupil.left - @area.left, @area.right - pupil.right))
  room_y = max(0.0, min(pupil.top - @area.top, @area.bottom - pupil.bottom))
  Bend {
    ..bend,
    look_x: (bend.look_x.vector() + Vector { x: 0.62 * room_x }).rounded(),
    look_y: (bend.look_y.vector() + Vector { y: 0.45 * room_y }).rounded(),
  }
}

// Where a place goes as the eye closes onto a curve. A dot spreads out, to be wide enough to curve.
fn Eye.narrowed(self, place: Vector, openness: F64, sag: F64) -> Vector {
  within = @area.relative(place)
  is_upright_line = @area.width() < 0.3 * @area.height()
  across = if is_upright_line { within.y } else { within.x }
  reach = max(0.53 * @area.width(), 0.065 * @head.width())
  curve = sag * min(reach, 0.1 * @head.width()) * (1.0 - 2.0 * across * across) * 0.7
  middle = @area.center()
  Vector { x: middle.x + across * reach, y: middle.y + openness * (place.y - middle.y) + curve }
}

fn bend_brow(place: Vector, brow: Area, head: Area) -> Bend {
  across = brow.relative(place).x
  side = head.relative(brow.center()).x

  // This is 1 at the end by the nose and -1 at the other. A single brow has that end in its middle.
  inward = if side.abs() < 0.12 { 1.0 - 2.0 * across.abs() } else { -side.sign() * across }
  arch = 1.0 - across * across
  unit = head.height() / 100.0
  Bend {
    ..turning(head, 1.0),
    blink: moved(0.0, 1.2 * unit),
    search: moved(0.0, -(4.0 + 1.5 * arch) * unit),
    worry: moved(0.0, -(1.0 + 4.0 * inward - 1.5 * arch) * unit),
    delight: moved(0.0, -(3.0 + 2.5 * arch) * unit),
  }
}

// `sag` is how much lower the middle was drawn than the corners, so a frown's is negative.
data Mouth { area: Area, head: Area, sag: F64 }

// Fits a parabola to the mouth's points, by least squares.
fn Mouth.of(face: [ReadMark], area: Area, head: Area) -> Mouth {
  points = face.filter(it => it.role == :mouth).flat_map(it => it.mark.stroke)
  hangs = points.map(point => hang_at(area.relative(point.vector()).x))
  mean = hangs.sum() / F64(points.size)
  var spread = 0.0, fit = 0.0
  for i, hang in hangs {
    spread += (hang - mean).powi(2)
    fit += (hang - mean) * (F64(points[i].y) - area.center().y)
  }

  sag = if spread > 0.01 { (fit / spread).clamp(-area.height(), area.height()) } else { 0.0 }
  Mouth { area, head, sag }
}

// A parabola that's 1 lower in the middle than at the corners, and is 0 on average.
fn hang_at(across: F64) -> F64 { 0.6 - across * across }

fn Mouth.bend(self, place: Vector) -> Bend {
  (width, head_width) = (@area.width(), @head.width())
  smile_width = max(width, min(max(1.25 * width, 0.42 * head_width), 0.7 * head_width))
  smile = max(@sag + 0.045 * @head.height(), 0.125 * @head.height())
  frown = min(@sag - 0.01 * @head.height(), -0.05 * @head.height())

  // A smile that would hang past the chin rises instead.
  room = max(0.0, @head.bottom - 0.07 * @head.height() - @area.bottom)
  rise = max(0.0, (smile - @sag) * hang_at(0.0) - room)
  Bend {
    ..turning(@head, 0.8),
    search: @reshaped(place, 0.75 * width, 0.5 * @sag),
    worry: @reshaped(place, 0.9 * width, frown),
    delight: @reshaped(place, smile_width, smile).plus(moved(0.0, -rise)),
  }
}

// Only the mouth's width and its curve change, so every wobble of the line is kept.
fn Mouth.reshaped(self, place: Vector, width: F64, sag: F64) -> Point {
  across = @area.relative(place).x
  moved(across * (width - @area.width()) / 2.0, (sag - @sag) * hang_at(across))
}
