import random
import ./doodles { Looks, doodle }
import ./drawing { Drawing, Role, traveler }
import ./figures { Figure, arc, bow, dot, lines, oval }
import ./geometry { Vector }
import ./hall
import ./helpers { circle, draw, draw_on, faces, place, roles, smiley, smiley_roles }
import ./outlines { Outline }
import ./pen
import ./sample

const parent = smiley(2000.0, 800.0, 240.0)
const beside = smiley(2390.0, 800.0, 90.0)
const in_front = smiley(2000.0, 1200.0, 180.0)

// Draws `first`, makes face 1 family, draws `then`, and gives the ids of the family's marks.
fn family_after(first: [Figure], then: [Figure]) -> List<Int> {
  var picture = Drawing()
  draw(edit picture, first)
  picture.apply(:set_family(1, true))
  draw(edit picture, then)
  expect [1, 2].all(face => roles(picture, face) == smiley_roles)
  picture.marks.filter(mark => picture.family.has(mark.face)).map(mark => mark.id)
}

test "the heart stays with whoever was there first" {
  expect family_after(in_front, parent) == [1, 2, 3, 4]
  expect family_after(in_front[..3], parent + in_front[3..]) == [1, 2, 3, 8]
  expect family_after(parent[..1], in_front + parent[1..]) == [1, 6, 7, 8]

  // Until its face is drawn, the child's circle is only an extra of the parent who has the heart.
  expect family_after(in_front[..1] + parent, in_front[1..]) == [2, 3, 4, 5]
}

test "a small child who was begun first comes to life under a parent's bare circle" {
  baby = smiley(2000.0, 1130.0, 80.0)
  var picture = Drawing()
  draw(edit picture, baby[..1] + parent[..1] + baby[1..])
  expect roles(picture, 1) == smiley_roles and roles(picture, 2) == "head"
}

test "marks that are drawn in either face later go to that face" {
  later = [dot(2390.0, 805.0), bow(2084.0, 700.0, 70.0, -10.0), bow(2358.0, 760.0, 30.0, -5.0)]
  expect faces(parent + beside + later)[8..] == [2, 1, 2]
}

test "a loop needs both eyes and a mouth, and an eye with a lash is one eye" {
  expect faces(parent + in_front[..3]).all(face => face == 1)

  eye = [circle(2000.0, 1160.0, 45.0), lines([(2025.0, 1125.0), (2045.0, 1095.0)])]
  one_eyed = in_front[..1] + eye + in_front[3..]
  var alone = Drawing()
  draw(edit alone, one_eyed)
  expect roles(alone, 1) == smiley_roles
  expect faces(parent + one_eyed).all(face => face == 1)
}

test "it's the outline that a loop's middle must be outside, and not the box round it" {
  expect faces(parent + smiley(2200.0, 1000.0, 90.0))[4..] == [2, 2, 2, 2]
  expect faces(parent + smiley(2150.0, 950.0, 90.0))[4..] == [1, 1, 1, 1]
}

test "a child who overlaps the parent's mouth doesn't take it" {
  expect faces(parent + smiley(2000.0, 1060.0, 180.0)) == [1, 1, 1, 1, 2, 2, 2, 2]
}

test "either head may be two halves, and the parent's may be only a jaw or missing" {
  halves = [
    arc(2000.0, 1200.0, 360.0, 360.0, -0.25, 0.25),
    arc(2000.0, 1200.0, 360.0, 360.0, 0.26, 0.74),
  ]
  expect faces(parent + halves + in_front[1..]) == [1, 1, 1, 1, 2, 2, 2, 2, 2]
  expect faces(halves + in_front[1..] + parent) == [1, 1, 1, 1, 1, 2, 2, 2, 2]

  jaw = arc(2000.0, 800.0, 480.0, 480.0, -0.12, 0.62)
  expect faces([jaw] + parent[1..] + in_front) == [1, 1, 1, 1, 2, 2, 2, 2]
  expect faces(parent[1..] + beside) == [1, 1, 1, 2, 2, 2, 2]
}

test "a loop that's been set to Head becomes a person, and gives the parent their roles back" {
  var picture = Drawing()
  draw(edit picture, parent + beside[..1])
  picture.apply(:correct(5, :head))
  draw(edit picture, beside[1..])
  expect roles(picture, 1) == smiley_roles and roles(picture, 2) == smiley_roles
  expect picture.marks_of(2)[0].correction == Role.head
}

test "a loop that's been set to any role but Head stays, even with a face in it" {
  var picture = Drawing()
  draw(edit picture, parent + beside[..1])
  picture.apply(:correct(5, each(Role.eye, :pupil, :brow, :nose, :mouth, :extra)))
  draw(edit picture, beside[1..])
  expect picture.marks.all(mark => mark.face == 1)
}

// Draws the parent and all of the child but their smile, corrects one mark, and draws the smile.
fn faces_after_correcting(marks: [Figure], id: Int, role: Role) -> List<Int> {
  var picture = Drawing()
  draw(edit picture, parent + beside[..3] + marks)
  picture.apply(:correct(id, role))
  draw(edit picture, beside[3..])
  picture.marks[4..].map(mark => mark.face)
}

test "a third eye that's been set to Eye doesn't keep a child from becoming a person" {
  expect faces_after_correcting([dot(2390.0, 740.0)], 8, :eye) == [2, 2, 2, 2, 2]
}

test "a dot that's been set to Mouth isn't one of a loop's two eyes" {
  expect faces_after_correcting([], 6, :mouth) == [1, 1, 1, 1]
}

test "a face whose middle is inside a head stays, though that head has a bun as large" {
  bun = circle(2000.0, 470.0, 110.0)
  expect faces(parent + [bun] + smiley(2150.0, 950.0, 90.0)).all(face => face == 1)
}

test "a bun, a hat, ears and large eyes stay, even if they're drawn before the face" (seed: u16) {
  trimmings = each(
    [
      circle(2000.0, 470.0, 110.0), bow(2000.0, 440.0, 200.0, 0.0), bow(2000.0, 490.0, 200.0, 0.0),
    ].list(),
    [oval(2000.0, 480.0, 600.0, 300.0), dot(1900.0, 450.0), dot(2100.0, 450.0)].list(),
    [1720.0, 2280.0].flat_map(x => [circle(x, 800.0, 55.0), dot(x, 800.0)]),
    [1890.0, 2110.0].flat_map(x => smiley(x, 750.0, 100.0)),
  )

  var rng = random.new(seed), rest = parent[1..] + trimmings[1..]
  rng.shuffle(edit rest)
  expect faces([parent[0], trimmings[0]] + rest).all(face => face == 1)
}

test "a bun that's drawn before its head stays too" {
  expect faces([circle(2000.0, 470.0, 110.0)] + parent) == [1, 1, 1, 1, 1]
}

test "a child takes none of the marks of a parent with any looks" (looks: Looks, seed: u16) {
  var picture = Drawing()
  for line in doodle(looks, Vector { x: 2000.0, y: 800.0 }, seed) {
    picture.apply(:draw(1, line.stroke, line.ink))
  }

  (marks, before) = (picture.marks_of(1), roles(picture, 1))
  draw(edit picture, each(beside, in_front, smiley(1720.0, 1080.0, 120.0)))
  expect picture.marks_of(1) == marks
    and roles(picture, 1) == before
    and roles(picture, 2) == smiley_roles
}

test "a loop round two of the first crowd leaves them their faces" {
  var picture = sample.first_drawing()
  before = picture.marks
  draw(edit picture, [oval(2010.0, 950.0, 1700.0, 1200.0)])
  expect picture.marks[..before.size].map(mark => mark.face) == before.map(mark => mark.face)
}

// A loop across the top of a head may still take hair or a brow, if they look like a face in it.
fn expect_loops_to_spare_faces(seed: u32) {
  var rng = random.new(seed), picture = Drawing()
  for i, spot in hall.front_row[..3] {
    sample.add_doodle(edit picture, i + 1, doodles.random_looks(Int(seed) + i), spot, seed)
  }

  crowd = hall.crowd_of(picture)
  for _ in 0..5 {
    (x, y) = (900.0 + 1600.0 * rng.float(), 500.0 + 900.0 * rng.float())
    loop_drawn = oval(x, y, 100.0 + 2400.0 * rng.float(), 100.0 + 1500.0 * rng.float())
    var after = copy picture
    draw(edit after, [loop_drawn])

    ring = Outline.of([pen.stroke_through(loop_drawn)])
    is_round_couple = crowd.count(person => ring.contains(person.puppet.head.center())) >= 2
    for person in crowd {
      kept = after.marks_of(person.face).map(mark => mark.id)
      lost = person.puppet.parts.filter(part => not kept.has(part.id)).map(part => part.role)
      expect lost.filter(role => is_round_couple or role is not :extra | :brow) == []
    }
  }
}

test "no loop takes a finished person's face, and one round a couple takes nothing" (seed: u32) {
  expect_loops_to_spare_faces(seed)
}

// A long search found these.
test "a long thin loop across a row of faces takes no eye or mouth" {
  expect_loops_to_spare_faces(each(1195025619, 7839, 11417, 49018))
}

test "a loop that goes round one person, off center, leaves them their face" {
  expect faces(parent + [oval(2180.0, 620.0, 1600.0, 1600.0)])[..4] == [1, 1, 1, 1]
}

test "the traveler's marks are left alone, though they're kept at the same place" {
  var picture = Drawing()
  drawn = smiley(2000.0, 1000.0, 240.0)
  draw_on(edit picture, traveler, drawn)

  draw(edit picture, drawn)
  expect picture.marks.map(mark => mark.face) == [0, 0, 0, 0, 1, 1, 1, 1]
}

test "a child who was saved as extras stays so, until their face is completed again" {
  var picture = Drawing()
  draw_on(edit picture, 1, parent + beside)
  picture.apply(:set_family(1, true))
  picture.apply(:erase(4))
  draw(edit picture, [parent[3], dot(2390.0, 805.0)])
  expect picture.marks.all(mark => mark.face == 1)

  picture.apply(:erase(8))
  draw(edit picture, beside[3..])
  expect picture.marks_of(2).map(mark => mark.id) == [5, 6, 7, 10, 11] and picture.family == [1]
}

// Each is a place, a radius and how much of a face to draw there. The hall is read again after
// every stroke, so a long list would be slow.
type Scribbles = List<(i8, i8, u8, u8)> where it.size <= 12

test "no scribbles lose, repeat or change a stroke" (scribbles: Scribbles) {
  var picture = Drawing(), strokes = List<drawing.Stroke>()
  for (x, y, radius, count) in scribbles {
    for figure in smiley(F64(x) * 3.0, F64(y) * 3.0, F64(radius))[..1 + count % 4] {
      strokes.push(pen.stroke_through(figure))
      place(edit picture, pen.stroke_through(figure))
    }
  }

  shown = hall.crowd_of(picture).flat_map(person => person.puppet.parts).sorted_by(part => part.id)
  expect shown.size == strokes.size
  for i, part in shown { expect part.home == strokes[i] }
}
