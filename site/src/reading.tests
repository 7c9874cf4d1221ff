import ./doodles { Looks, doodle }
import ./figures { Figure, arc, bow, dot, lines, oval }
import ./geometry { Vector }
import ./helpers { circle, hood, marks_from, smiley }

// The faces here are drawn in and round a head that's 400 wide and 480 tall, with its middle at 0.
const outline = oval(0.0, 0.0, 400.0, 480.0)
const dots: List<Figure> = [dot(-75.0, -40.0), dot(75.0, -40.0)]
const brows: List<Figure> = [bow(-75.0, -105.0, 80.0, -12.0), bow(75.0, -105.0, 80.0, -12.0)]
const nose = lines([(5.0, -10.0), (-20.0, 55.0), (15.0, 60.0)])
const smile = bow(0.0, 115.0, 170.0, 35.0)

fn names(face: [ReadMark]) -> Text { face.map(it => it.role.name).join(" ") }
fn roles(drawn: [Figure]) -> Text { names(read_face(marks_from(drawn))) }

const full_face: List<Figure> = [outline, dots[0], dots[1], brows[0], brows[1], nose, smile]

test "a face with brows and a nose is read" {
  expect roles(full_face) == "head eye eye brow brow nose mouth"
}

test "the order, the size and the place of a face don't matter" (turn: u8, size: u8, shift: i8) {
  scale = 0.6 + F64(size) / 128.0
  moved = full_face.map(figure => figure.map(at => at * scale + Vector { x: F64(shift) * 20.0 }))
  expected = ["head", "eye", "eye", "brow", "brow", "nose", "mouth"]
  cut = turn % 7
  expect roles(moved[cut..] + moved[..cut]) == (expected[cut..] + expected[..cut]).join(" ")
}

test "each mark has its role as soon as it's drawn" {
  expect roles([]) == ""
  expect roles([outline]) == "head"
  expect roles([outline, dots[0]]) == "head eye"
  expect roles([outline, smile]) == "head mouth"
  expect roles([outline, dots[0], dots[1], nose]) == "head eye eye nose"
}

test "a dot in a ring is a pupil, and a lash is part of the eye" {
  rings = [oval(-80.0, -40.0, 110.0, 120.0), oval(80.0, -40.0, 110.0, 120.0)]
  lash = lines([(125.0, -75.0), (155.0, -100.0)])
  expect roles([outline, rings[0], rings[1], dots[0], dots[1], lash, smile])
    == "head eye eye pupil pupil eye mouth"
}

test "a nose that touches an eye isn't a lash" {
  rings = [oval(-80.0, -40.0, 140.0, 120.0), oval(80.0, -40.0, 140.0, 120.0)]
  expect roles([outline, rings[0], rings[1], nose, smile]) == "head eye eye nose mouth"
}

test "an eye may be two lids" {
  lids = [-80.0, 80.0].flat_map(x => [bow(x, -40.0, 110.0, -30.0), bow(x, -40.0, 110.0, 25.0)])
  expect roles([outline] + lids + dots + brows) == "head eye eye eye eye pupil pupil brow brow"
}

test "of two pairs of lines, the lower is the eyes" {
  shut = [bow(-75.0, -20.0, 80.0, 14.0), bow(75.0, -20.0, 80.0, 14.0)]
  expect roles([outline] + brows + shut + [smile]) == "head brow brow eye eye mouth"
  expect roles([outline] + shut + [smile]) == "head eye eye mouth"
}

test "a wink, a single eye and a single brow are all read" {
  expect roles([outline, dots[0], bow(75.0, -40.0, 70.0, -12.0), smile]) == "head eye eye mouth"
  expect roles([outline, oval(0.0, -60.0, 150.0, 130.0), dot(0.0, -60.0), smile])
    == "head eye pupil mouth"
  expect roles([outline] + dots + [bow(0.0, -100.0, 240.0, 10.0)]) == "head eye eye brow"
}

test "hair, ears, cheeks and a hat are extras" {
  fringe =
    lines([(-170.0, -150.0), (-90.0, -270.0), (0.0, -170.0), (90.0, -270.0), (170.0, -150.0)])
  ear = arc(205.0, 0.0, 70.0, 100.0, -0.25, 0.25)
  cheeks = [oval(-130.0, 55.0, 50.0, 50.0), oval(130.0, 55.0, 50.0, 50.0)]
  hat = lines([(-150.0, -230.0), (0.0, -520.0), (150.0, -230.0), (-150.0, -230.0)])
  expect roles([hat, fringe, ear] + cheeks + full_face)
    == "extra extra extra extra extra head eye eye brow brow nose mouth"
}

test "low eyes under a fringe are found" {
  fringe = [-135.0, -45.0, 45.0, 135.0].map(x => lines([(x, -170.0), (0.9 * x, -60.0)]))
  expect roles([outline, dot(-60.0, 70.0), dot(60.0, 70.0), bow(0.0, 140.0, 60.0, 15.0)] + fringe)
    == "head eye eye mouth extra extra extra extra"
}

test "round cheeks aren't taken for eyes when the eyes are shut" {
  shut = [bow(-75.0, -40.0, 80.0, 14.0), bow(75.0, -40.0, 80.0, 14.0)]
  cheeks = [oval(-125.0, 55.0, 50.0, 50.0), oval(125.0, 55.0, 50.0, 50.0)]
  expect roles([outline] + shut + cheeks + [smile]) == "head eye eye extra extra mouth"
}

test "a tiny face is a face, and not an eye" {
  tiny = [
    oval(0.0, 0.0, 170.0, 180.0), dot(-30.0, -20.0), dot(30.0, -20.0), bow(0.0, 35.0, 70.0, 12.0),
  ]
  expect roles(tiny) == "head eye eye mouth"
}

test "a cloud of hair round the head isn't the head" {
  expect roles(full_face + [oval(0.0, -60.0, 640.0, 660.0)])
    == "head eye eye brow brow nose mouth extra"
}

type Headwear = brim | hat | cone | bob | long_hair | wig | bunches | spikes

// It's for a head that fits in a circle of radius 1, and it reaches `reach` to either side.
fn headwear(kind: Headwear, reach: F64) -> List<List<(F64, F64)>> {
  (left, right) = (-reach, reach)
  match kind {
    :brim => [[(left, -1.0), (right, -1.0)]]
    :hat => [
      [
        (left, -1.0),
        (left / 2.0, -1.0 - reach),
        (right / 2.0, -1.0 - reach),
        (right, -1.0),
        (left, -1.0),
      ],
    ]
    :cone => [[(left, -1.0), (0.0, -4.0), (right, -1.0)], [(left, -1.0), (right, -1.0)]]
    :bob => [[(left, 2.0), (left, -1.0), (0.0, -1.5), (right, -1.0), (right, 2.0)]]
    :long_hair => [[(left, 6.0), (left, -1.0), (0.0, -1.5), (right, -1.0), (right, 6.0)]]
    :wig => [
      [
        (left, 1.5),
        (left, -2.0),
        (right, -2.0),
        (right, 1.5),
        (1.1, 1.0),
        (1.1, -1.1),
        (-1.1, -1.1),
        (-1.1, 1.0),
        (left, 1.5),
      ],
    ]
    :bunches => [-1.0, 1.0].map(
      side => [(side, 0.0), (side * reach, -reach), (side * reach, reach), (side, 0.0)].list()
    )
    :spikes =>
      [-1.0, -0.5, 0.0, 0.5, 1.0].map(lean => [(0.5 * lean, -1.0), (lean * reach, -2.0)].list())
  }
}

// One of the page's doodles with no hair, which fits in a circle of radius 265 times `scale`.
fn bald(looks: Looks, scale: F64) -> List<Figure> {
  doodle(Looks { ..looks, hair_ink: :red }, Vector {}, 1)
    .filter(line => line.ink != :red)
    .map(line => line.stroke.map(point => point.vector() * scale))
}

test "no hair or hat changes how a face of any size is read" (
  looks: Looks,
  size: u8,
  width: u8,
  is_first: Bool,
) {
  scale = 0.25 + F64(size) / 100.0
  face = bald(looks, scale)
  worn = headwear(each(Headwear.all), 1.2 + F64(width) / 40.0)
    .map(corners => { lines(corners).map(place => place * 265.0 * scale) })

  expected = [roles(face), " extra".repeat(worn.size).trim()]
  expect expected[0].starts_with("head")
    and expected[0].contains("eye")
    and expected[0].contains("mouth")
  if is_first {
    expect roles(worn + face) == expected.reversed().join(" ")
  } else {
    expect roles(face + worn) == expected.join(" ")
  }
}

// Its ends are `opening` of its width apart, and it hangs lower the longer it is.
fn curved_hair(scale: F64, fullness: F64, length: u8, opening: F64) -> Figure {
  (radius, stretch) = (300.0 * scale * fullness, 1.0 + F64(length) / 400.0)
  hood(0.0, 0.0, radius, 2.0 * radius * opening)
    .map(place => Vector { x: place.x, y: (place.y + radius) * stretch - radius })
}

type Locks = List<(u8, u8, u8)> where 1 <= it.size <= 3

test "lines whose ends are a third of their width apart at the bottom are hair round any face" (
  looks: Looks,
  size: u8,
  locks: Locks,
  is_first: Bool,
) {
  scale = 0.3 + F64(size) / 150.0
  face = bald(looks, scale)
  hair = locks.map(((fullness, length, opening)) => {
    curved_hair(scale, 1.1 + F64(fullness) / 300.0, length, 0.34 + F64(opening) / 600.0)
  })

  extras = " extra".repeat(hair.size).trim()
  if is_first {
    expect roles(hair + face) == "{extras} {roles(face)}"
  } else {
    expect roles(face + hair) == "{roles(face)} {extras}"
  }
}

test "however closed the hair is, a loop round both guessed eyes isn't guessed to be a mouth" (
  looks: Looks,
  fullness: u8,
  rise: u8,
  opening: u8,
  corrections: List<(u8, Bool)>,
) {
  hair = curved_hair(1.0, 1.05 + F64(fullness) / 400.0, 0, F64(opening) / 500.0)
    .map(place => place - Vector { y: F64(rise) / 4.0 })
  earrings = [circle(-250.0, -80.0, 14.0), circle(250.0, -80.0, 14.0)]
  var marks = marks_from([hair] + bald(looks, 1.0) + earrings)
  for (at, is_eye) in corrections[..min(corrections.size, 3)] {
    marks[(-1 - Int(at)).floor_mod(marks.size)].correction = if is_eye { :eye } else { :mouth }
  }

  guessed = read_face(marks).filter(it => it.mark.correction is none)
  eyes = guessed.filter(it => it.role == :eye).map(it => Area.around(it.mark.stroke).center())
  for mouth in guessed.filter(it => it.role == :mouth) {
    inside = eyes.filter(eye => Outline.of([mouth.mark.stroke]).contains(eye))
    expect not (inside.any(eye => eye.x < 0.0) and inside.any(eye => eye.x > 0.0))
  }
}

// A ring with two dots and a curve in it, which would pass for a face.
fn glinting_eye(x: F64) -> List<Figure> { smiley(x, -40.0, 80.0) }

test "a large eye with glints is an eye, wherever the head's outline has a gap" (
  turn: u8,
  gap: u8,
) {
  from = F64(turn) / 256.0
  head = arc(0.0, 0.0, 480.0, 480.0, from, from + 1.0 - 0.3 * F64(gap) / 255.0)
  eye = " eye pupil pupil pupil"
  expect roles([head] + glinting_eye(-95.0) + glinting_eye(95.0)[..1]) == "head{eye} eye"

  // The smile is only read as a mouth if the outline reaches below it.
  expect roles([head] + glinting_eye(-95.0) + glinting_eye(95.0) + [smile])
    .starts_with("head{eye}{eye}")
}

const child = smiley(0.0, 0.0, 90.0)
const brim = lines([(-200.0, -90.0), (200.0, -90.0)])

const wide_hat =
  lines([(-200.0, -90.0), (-100.0, -320.0), (100.0, -320.0), (200.0, -90.0), (-200.0, -90.0)])

fn roles_with(drawn: [Figure], corrections: [(Int, Role)]) -> Text {
  var marks = marks_from(drawn)
  for (at, role) in corrections { marks[at].correction = role }
  names(read_face(marks))
}

test "a correction wins over a loop with a face in it" {
  expect roles_with(child + [wide_hat], [(4, :head)]) == "extra extra extra extra head"
  expect roles_with(child + [wide_hat], [(0, :extra)]) == "extra extra extra extra head"
  expect roles_with(child + [brim], [(0, :nose)]).starts_with("nose")
}

test "a feature that's set to Eye or Mouth doesn't make the hat a head again" {
  expect roles_with(child + [wide_hat], [(1, :mouth)]) == "head mouth eye mouth extra"
  expect roles_with(child + [wide_hat], [(3, :eye)]) == "head eye eye eye extra"
}

test "a mouth that was missed brings the face under a hat to life once it's set" {
  drawn = child[..3] + [bow(0.0, 10.0, 30.0, 5.0), wide_hat]
  expect roles(drawn) == "extra extra extra extra head"
  expect roles_with(drawn, [(3, :mouth)]) == "head eye eye mouth head"
  expect roles_with(drawn, [(3, :mouth), (0, :head)]) == "head eye eye mouth extra"
}

test "a loop that goes all round a small face is its head, until it's set to Extra" {
  drawn = child + [oval(0.0, 0.0, 420.0, 420.0)]
  expect roles(drawn) == "eye pupil pupil pupil head"
  expect roles_with(drawn, [(4, :extra)]) == "head eye eye mouth extra"
}

test "a head with a face keeps its role from a second face, whatever its outline is" {
  head = each(
    [outline].list(),
    [arc(0.0, 0.0, 400.0, 480.0, -0.12, 0.62)].list(),
    [outline, oval(0.0, -60.0, 640.0, 660.0)].list(),
  )
  expect roles(smiley(500.0, 0.0, 90.0) + dots + [smile] + head)
    == "extra extra extra extra eye eye mouth head" + " extra".repeat(head.size - 1)
}

test "of two small faces, the head is the one with more in it, or else the first" {
  both = child + smiley(300.0, 0.0, 90.0)
  expect roles(both) == "head eye eye mouth extra extra extra extra"
  expect roles(both + [dot(300.0, 5.0)]) == "extra extra extra extra head eye eye mouth nose"
}

test "two large eyes with glints stay eyes in a face that has no outline" {
  expect roles(glinting_eye(-95.0) + glinting_eye(95.0) + [smile])
    == "eye pupil pupil pupil eye pupil pupil pupil mouth"
}

test "a single eye with glints stays an eye, in a head or an open jaw" {
  head = each(outline, arc(0.0, 0.0, 400.0, 480.0, -0.12, 0.62))
  expect roles([head] + glinting_eye(0.0) + [smile]) == "head eye pupil pupil pupil mouth"
}

test "teeth belong to the mouth, and a mustache doesn't" {
  grin = [bow(0.0, 110.0, 200.0, 0.0), bow(0.0, 110.0, 200.0, 80.0)]
  tooth = lines([(0.0, 112.0), (0.0, 150.0)])
  mustache = bow(0.0, 75.0, 190.0, -25.0)
  expect roles([outline] + dots + grin + [tooth, mustache])
    == "head eye eye mouth mouth mouth extra"
}

test "a head may be a box, two halves, only a jaw, or missing" {
  features = dots + [smile]
  box = lines([
    (-200.0, -240.0), (200.0, -240.0), (200.0, 240.0), (-200.0, 240.0), (-200.0, -240.0),
  ])
  halves = [arc(0.0, 0.0, 400.0, 480.0, -0.25, 0.25), arc(0.0, 0.0, 400.0, 480.0, 0.26, 0.74)]
  expect roles([box] + features) == "head eye eye mouth"
  expect roles(halves + features) == "head head eye eye mouth"
  expect roles([arc(0.0, 0.0, 400.0, 480.0, -0.12, 0.62)] + features) == "head eye eye mouth"
  expect roles(features) == "eye eye mouth"
}

test "a corrected mark gives up its role to the next likeliest" {
  var marks = marks_from([outline] + dots + [smile, bow(0.0, 75.0, 150.0, -15.0)])
  expect names(read_face(marks)) == "head eye eye mouth extra"
  marks[3].correction = :extra
  expect names(read_face(marks)) == "head eye eye extra mouth"
}

test "naming one eye finds its partner, if that was an extra" {
  shut = [bow(-75.0, 60.0, 60.0, 10.0), bow(75.0, 60.0, 60.0, 10.0)]
  var marks = marks_from([outline] + dots + shut + [smile])
  expect names(read_face(marks)) == "head eye eye extra extra mouth"
  marks[3].correction = :eye
  expect names(read_face(marks)) == "head eye eye eye eye mouth"
}

test "a brow that's set to Eye leaves the eyes and the other brow as they were" {
  expect roles_with([outline] + dots + brows, [(3, :eye)]) == "head eye eye eye brow"
}

test "a rim may be drawn in two halves, and each is mended by itself" {
  rims = [-75.0, 75.0].flat_map(x => {
    [arc(x, -40.0, 120.0, 120.0, 0.0, 0.5), arc(x, -40.0, 120.0, 120.0, 0.5, 1.0)]
  })

  var marks = marks_from([outline] + dots + rims + [smile])
  marks[1].correction = :eye
  expect names(read_face(marks)) == "head eye pupil extra extra eye eye mouth"
  marks[2].correction = :eye
  expect names(read_face(marks)) == "head eye eye extra extra extra extra mouth"
}

test "a ring is no rim to a lash that's only in the box round it" {
  rings = [oval(-85.0, -40.0, 160.0, 160.0), oval(85.0, -40.0, 160.0, 160.0)]
  lashes = [-1.0, 1.0].map(side => lines([(side * 142.0, -97.0), (side * 156.0, -111.0)]))
  var marks = marks_from([outline] + rings + lashes + [smile])
  for at in [3, 4] { marks[at].correction = :eye }
  expect names(read_face(marks)) == "head eye eye eye eye mouth"
}

// Each is a kind of mark, its place and its size.
type Additions = List<(u8, i8, i8, u8)> where it.size <= 6

fn addition(kind: u8, x: F64, y: F64, size: F64) -> Figure {
  match kind % 4 {
    0 => dot(x, y)
    1 => oval(x, y, size, size)
    2 => bow(x, y, size, 0.3 * size)
    else => lines([(x, y), (x + 0.3 * size, y - 0.4 * size)])
  }
}

// Whether an eye's marks may make a loop round this one. Two lids do so between them.
fn may_go_round(eye: Mark, mark: Mark) -> Bool {
  Area.around(eye.stroke).squared().contains(Area.around(mark.stroke).center())
}

test "no marks that are set to Eye or Mouth take a role from another, in any face" (
  looks: Looks,
  additions: Additions,
  corrections: List<(u8, Bool)>,
) {
  var marks = marks_from(
    doodle(looks, Vector {}, 1).map(line => line.stroke.map(point => point.vector()))
      + additions.map(((kind, x, y, size)) => addition(kind, 2.0 * F64(x), 2.0 * F64(y), F64(size)))
  )

  before = read_face(marks)
  for (at, is_eye) in corrections {
    marks[(marks.size - 1 - Int(at)).floor_mod(marks.size)].correction = if is_eye {
      :eye
    } else {
      :mouth
    }
  }

  for i, it in read_face(marks) {
    if it.mark.correction is not none or before[i].role == :extra { continue }
    is_rim = before[i].role == :eye
      and marks.any(mark => mark.correction == :eye and may_go_round(it.mark, mark))
    expect it.role == before[i].role or is_rim
  }
}

// Work that grows with the cube of the marks would run past the limit on a test.
test "a face with thousands of freckles is read in good time" {
  freckles = List.filled_by(4000, i => dot(F64(i * 37 % 240 - 120), F64(i * 11 % 199 - 130)))
  expect read_face(marks_from(full_face + freckles))[0].role == :head
}

test "any scribbles at all can be read" (scribbles: List<(i8, i8, List<(i8, i8)>)>) {
  drawn = scribbles.map(((x, y, rest)) => {
    lines(([(x, y)] + rest).map(((across, down)) => (F64(across) * 3.0, F64(down) * 3.0)))
  })

  face = read_face(marks_from(drawn))
  expect face.size == drawn.size and (head_of(face) is none) == drawn.is_empty()
}
