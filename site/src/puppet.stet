// A face that's ready to be posed. Each point keeps its home, where it was drawn, and a pose only
// ever adds a share of its bends to that. So nothing builds up, and no pose can spoil a drawing.
import ./bends { Anatomy, Bend }
import ./drawing { Ink, Mark, Role }
import ./figures { oval }
import ./geometry { Area, Point, Vector }
import ./outlines { Outline }
import ./pose { Amount, Pose, full, rest }
import ./reading { ReadMark, head_of, read_face }

pub data Part {
  key id: Int,
  role: Role,
  is_corrected: Bool,
  ink: Ink,
  home: List<Point>,
  bends: List<Bend>,
} where bends.size == home.size

// A face is finished if it's read as having two eyes and a mouth, with or without an outline.
pub data Puppet { head: Area, parts: List<Part>, is_finished: Bool }

// It's none if there are no marks.
pub fn Puppet.of(marks: [Mark]) -> Puppet? {
  claim (result is none) == marks.is_empty()
  claim if result is some(puppet) { puppet.is_made_of(marks) }

  // Each part acts the role that its mark was read as.
  claim if result is some(puppet) {
    every i, it in read_face(marks) { puppet.parts[i].role == it.role }
  }

  face = read_face(marks)
  head = try head_of(face)
  anatomy = Anatomy.of(face, head)
  Puppet { head, parts: face.map(it => Part.of(it, anatomy)), is_finished: anatomy.is_finished() }
}

pub fn Puppet.has(self, role: Role) -> Bool { @parts.any(part => part.role == role) }
pub fn Puppet.has_eye_and_mouth(self) -> Bool { @has(:eye) and @has(:mouth) }

// Whether any of the marks with these ids has this role.
pub fn Puppet.has_as(self, role: Role, ids: [Int]) -> Bool {
  @parts.any(part => part.role == role and ids.has(part.id))
}

// The head's outline, leaving out the marks with these ids. It's none if that leaves nothing.
pub fn Puppet.outline(self, without: [Int] = []) -> Outline? {
  strokes =
    @parts.filter(part => part.role == :head and not without.has(part.id)).map(part => part.home)
  if strokes.is_empty() { none } else { Outline.of(strokes) }
}

// The edge of the face as it's painted, which is an oval if the head has no outline.
pub fn Puppet.paper(self) -> Outline {
  @outline() else {
    edge = oval(@head.center().x, @head.center().y, @head.width(), @head.height())
    Outline.of([edge.map(place => place.rounded())])
  }
}

// Whether the middle of the head is in a loop. Hair may draw the middle of a head that has no
// outline well away from its features, so there most of the features will do too.
pub fn Puppet.stands_in(self, ring: Outline) -> Bool {
  if ring.contains(@head.center()) { return true }
  if @has(:head) { return false }
  features = @parts.filter(part => part.role != :extra)
  2 * features.count(part => ring.contains(Area.around(part.home).center())) > features.size
}

// The part that comes nearest to a place, if any is within reach of it.
pub fn Puppet.part_near(self, place: Vector, reach: F64) -> Part? {
  @parts.filter(part => part.distance_to(place) <= reach).min_by(part => part.distance_to(place))
}

fn Part.distance_to(self, place: Vector) -> F64 {
  @home.map(point => point.vector().distance_to(place)).min() else F64.infinity()
}

pub spec fn Puppet.is_made_of(self, marks: [Mark]) -> Bool {
  @parts.size == marks.size and every i, part in @parts { is_made_from(part, marks[i]) }
}

pub spec fn is_made_from(part: Part, mark: Mark) -> Bool {
  part.id == mark.id
    and part.home == mark.stroke
    and part.ink == mark.ink
    and part.is_corrected == (mark.correction is not none)
    and (mark.correction is none or mark.correction == part.role)
}

fn Part.of(it: ReadMark, anatomy: Anatomy) -> Part {
  Part {
    id: it.mark.id,
    role: it.role,
    is_corrected: it.mark.correction is not none,
    ink: it.mark.ink,
    home: it.mark.stroke,
    bends: anatomy.bends_of(it),
  }
}

fn Part.is_rigid(self) -> Bool { @role is :head | :extra | :held }

// The part's points in this pose, before the whole head is moved by `head_motion`.
pub fn Part.posed(self, pose: Pose) -> List<Point> {
  claim result.size == @home.size
  claim if pose == rest { result == @home }
  claim if @role == :head or @role == :extra or @role == :held { result == @home }

  // In each expression, every point of a feature makes the move that its bend has for that one.
  claim if @role != :head and @role != :extra and @role != :held {
    every i, bend in @bends {
      if move_for(pose, bend) is some(move) { result[i] == @home[i].plus(move) }
    }
  }

  if @is_rigid() { return @home }
  List.filled_by(@home.size, i => bent(@home[i], @bends[i], pose))
}

// It's none for a pose that's part of the way to an expression, or a mix of them.
spec fn move_for(pose: Pose, bend: Bend) -> Point? {
  if pose == Pose { look_x: full } { return bend.look_x }
  if pose == Pose { look_y: full } { return bend.look_y }
  if pose == Pose { blink: full } { return bend.blink }
  if pose == Pose { search: full } { return bend.search }
  if pose == Pose { worry: full } { return bend.worry }
  if pose == Pose { delight: full } { return bend.delight }
  none
}

fn bent(home: Point, bend: Bend, pose: Pose) -> Point {
  claim if pose == rest { result == home }

  // A blink takes over from the rest of the expression, or a narrowed eye would close twice.
  open = if bend.blink == Point {} { full } else { full - pose.blink }
  home
    .plus(share(bend.look_x, pose.look_x))
    .plus(share(bend.look_y, pose.look_y))
    .plus(share(bend.blink, pose.blink))
    .plus(share(bend.search, pose.search * open / full))
    .plus(share(bend.worry, pose.worry * open / full))
    .plus(share(bend.delight, pose.delight * open / full))
}

fn share(move: Point, amount: Int) -> Point {
  Point { x: move.x * amount / full, y: move.y * amount / full }
}

// A head that's this wide is a grown-up's.
const grown_up = 400.0

// How large the body under a head is, and how far the head moves on it. A grown-up's is `full`.
pub fn stature(head: Area) -> Amount {
  (F64(full) * head.width() / grown_up).round().to_int_clamped(full / 5, full)
}

// How the head, and every mark with it, is shifted and then turned about the chin.
pub data HeadMotion { x: Int = 0, y: Int = 0, tenths_of_degrees: Int = 0 }

pub fn head_motion(pose: Pose, size: Amount) -> HeadMotion {
  claim if pose == rest { result == HeadMotion {} }

  HeadMotion {
    x: 26 * pose.look_x * size / (full * full),
    y: -70 * pose.lift * size / (full * full),
    tenths_of_degrees: 90 * pose.tilt / full,
  }
}

// The brief's rule, from the marks that were drawn to the points that are shown.
pub proof fn rest_is_the_drawing(marks: [Mark]) {
  claim if Puppet.of(marks) is some(puppet) {
    every i, mark in marks { puppet.parts[i].posed(rest) == mark.stroke }
  }
}
