// Packs a whole welcome into text that fits in a link, so that it can be sent with no server.
import bytes { Bytes }
import codec
import leb128
import ./drawing { Drawing, Ink, Role, Stroke }
import ./geometry { Point }

// A gift is a welcome that's sent in a link. It has nothing to do with giving someone a mark.
pub data Gift { name: Text, picture: Drawing }

// Links come from anyone, and reading a face takes time that grows with the square of its marks.
pub const most_marks = 1000

type FaceNumber = Int where 0 <= it <= 1_000_000

// No link can name this face.
const unclaimed = -1

// Each point is a step from the one before, since small numbers take one byte. They're where the
// mark was drawn, and it has since been moved `across` and `down`.
data PackedMark is Bytes {
  face: FaceNumber,
  ink: Text,
  correction: Text,
  steps: List<u8>,
  is_given: Bool = false,
  across: Int = 0,
  down: Int = 0,
}

data Packed is Bytes { name: Text, marks: List<PackedMark>, family: List<FaceNumber> }

// It's none if the drawing is too large for a link.
pub fn write(gift: Gift) -> Text? {
  if gift.picture.marks.size > most_marks { return none }

  var packed = Packed { name: gift.name, marks: [], family: [] }
  for face in gift.picture.family { packed.family.push(try FaceNumber.of(face)) }
  for mark in gift.picture.marks {
    packed.marks.push(PackedMark {
      face: try FaceNumber.of(mark.face),
      ink: mark.ink.name,
      correction: mark.correction?.name else "",
      steps: steps_of(mark.as_drawn()),
      is_given: mark.is_given,
      across: mark.offset.x,
      down: mark.offset.y,
    })
  }

  codec.base64_url(bytes.encode(packed))
}

// It's none if the text isn't a whole link.
pub fn read(text: Str) -> Gift? {
  packed = try bytes.try_decode<Packed>(try codec.from_base64(text))
  if packed.marks.size > most_marks or packed.family.size > most_marks { return none }

  var picture = Drawing()
  for mark in packed.marks {
    add_mark(edit picture, mark, try stroke_of(mark.steps), try Ink.from_name(mark.ink))
  }

  for face in packed.family { picture.apply(:set_family(face, true)) }
  Gift { name: packed.name, picture }
}

// A drawing only changes by edits, so the mark is made again by those.
fn add_mark(edit picture: Drawing, mark: PackedMark, stroke: Stroke, ink: Ink) {
  // A shift takes a whole face, and each mark may have gone its own way. So it's shifted alone.
  id = picture.next_id
  picture.apply(:draw(unclaimed, stroke, ink))
  picture.apply(:shift(unclaimed, Point { x: mark.across, y: mark.down }))

  role = Role.from_name(mark.correction)
  if mark.is_given {
    // Only giving sets `is_given`. It sets a role too, so the mark's own, or none, is put back.
    picture.apply_all([:give(:mark(id), mark.face, :wear), :correct(id, role)])
  } else {
    picture.apply(:hand_over(id, mark.face))
    if role is not none { picture.apply(:correct(id, role)) }
  }
}

fn steps_of(points: [Point]) -> List<u8> {
  var steps = List<u8>(), last = Point {}
  for point in points {
    leb128.put_signed(edit steps, point.x - last.x)
    leb128.put_signed(edit steps, point.y - last.y)
    last = point
  }

  steps
}

fn stroke_of(steps: [u8]) -> Stroke? {
  var points = List<Point>(), last = Point {}, at = 0
  while at < steps.size {
    x = try i32.of(try leb128.read_signed(steps, edit at))
    y = try i32.of(try leb128.read_signed(steps, edit at))
    last = last.plus(Point { x, y })
    points.push(last)
  }

  Stroke.of(points)
}
