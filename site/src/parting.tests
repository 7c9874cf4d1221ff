import math { tau }
import random
import ./doodles { Looks, doodle }
import ./drawing { Drawing, Role }
import ./figures { Figure, arc, bow, dot, lines, oval }
import ./geometry { Vector }
import ./helpers { circle, draw, draw_on, faces, people_in, roles, smiley, smiley_roles }

const parent = smiley(2000.0, 800.0, 240.0)
const beside = smiley(2390.0, 800.0, 90.0)
const in_front = smiley(2000.0, 1200.0, 180.0)

// Draws `first`, makes face 1 family, draws `then`, and gives the ids of the family's marks.
fn family_after(first: [Figure], then: [Figure]) -> List<Int> {
  var picture = Drawing()
  draw(edit picture, first)
  picture.apply(:set_family(1, true))
  draw(edit picture, then)
  expect [1, 2].all(face => roles(picture, face) == smiley_roles)
  picture.marks.filter(mark => picture.family.has(mark.face)).map(mark => mark.id)
}

test "the heart stays with whoever was there first" {
  expect family_after(in_front, parent) == [1, 2, 3, 4]
  expect family_after(in_front[..3], parent + in_front[3..]) == [1, 2, 3, 8]
  expect family_after(parent[..1], in_front + parent[1..]) == [1, 6, 7, 8]

  // Until its face is drawn, the child's circle is only an extra of the parent who has the heart.
  expect family_after(in_front[..1] + parent, in_front[1..]) == [2, 3, 4, 5]
}

test "a small child who was begun first comes to life under a parent's bare circle" {
  baby = smiley(2000.0, 1130.0, 80.0)
  var picture = Drawing()
  draw(edit picture, baby[..1] + parent[..1] + baby[1..])
  expect roles(picture, 1) == smiley_roles and roles(picture, 2) == "head"
}

test "marks that are drawn in either face later go to that face" {
  later = [dot(2390.0, 805.0), bow(2084.0, 700.0, 70.0, -10.0), bow(2358.0, 760.0, 30.0, -5.0)]
  expect faces(parent + beside + later)[8..] == [2, 1, 2]
}

test "a loop needs both eyes and a mouth, and an eye with a lash is one eye" {
  expect faces(parent + in_front[..3]).all(face => face == 1)

  eye = [circle(2000.0, 1160.0, 45.0), lines([(2025.0, 1125.0), (2045.0, 1095.0)])]
  one_eyed = in_front[..1] + eye + in_front[3..]
  var alone = Drawing()
  draw(edit alone, one_eyed)
  expect roles(alone, 1) == smiley_roles
  expect faces(parent + one_eyed).all(face => face == 1)
}

test "it's the outline that a loop's middle must be outside, and not the box round it" {
  expect faces(parent + smiley(2200.0, 1000.0, 90.0))[4..] == [2, 2, 2, 2]
  expect faces(parent + smiley(2150.0, 950.0, 90.0))[4..] == [1, 1, 1, 1]
}

test "a child who overlaps the parent's mouth doesn't take it" {
  expect faces(parent + smiley(2000.0, 1060.0, 180.0)) == [1, 1, 1, 1, 2, 2, 2, 2]
}

test "either head may be two halves, and the parent's may be only a jaw or missing" {
  halves = [
    arc(2000.0, 1200.0, 360.0, 360.0, -0.25, 0.25),
    arc(2000.0, 1200.0, 360.0, 360.0, 0.26, 0.74),
  ]
  expect faces(parent + halves + in_front[1..]) == [1, 1, 1, 1, 2, 2, 2, 2, 2]
  expect faces(halves + in_front[1..] + parent) == [1, 1, 1, 1, 1, 2, 2, 2, 2]

  jaw = arc(2000.0, 800.0, 480.0, 480.0, -0.12, 0.62)
  expect faces([jaw] + parent[1..] + in_front) == [1, 1, 1, 1, 2, 2, 2, 2]
  expect faces(parent[1..] + beside) == [1, 1, 1, 2, 2, 2, 2]
}

test "a loop that's been set to Head becomes a person, and gives the parent their roles back" {
  var picture = Drawing()
  draw(edit picture, parent + beside[..1])
  picture.apply(:correct(5, :head))
  draw(edit picture, beside[1..])
  expect roles(picture, 1) == smiley_roles and roles(picture, 2) == smiley_roles
  expect picture.marks_of(2)[0].correction == Role.head
}

test "a loop that's been set to any role but Head stays, even with a face in it" {
  var picture = Drawing()
  draw(edit picture, parent + beside[..1])
  picture.apply(:correct(5, each(Role.eye, :pupil, :brow, :nose, :mouth, :extra)))
  draw(edit picture, beside[1..])
  expect picture.marks.all(mark => mark.face == 1)
}

// Draws the parent and all of the child but their smile, corrects one mark, and draws the smile.
fn faces_after_correcting(marks: [Figure], id: Int, role: Role) -> List<Int> {
  var picture = Drawing()
  draw(edit picture, parent + beside[..3] + marks)
  picture.apply(:correct(id, role))
  draw(edit picture, beside[3..])
  picture.marks[4..].map(mark => mark.face)
}

test "a third eye that's been set to Eye doesn't keep a child from becoming a person" {
  expect faces_after_correcting([dot(2390.0, 740.0)], 8, :eye) == [2, 2, 2, 2, 2]
}

test "a dot that's been set to Mouth isn't one of a loop's two eyes" {
  expect faces_after_correcting([], 6, :mouth) == [1, 1, 1, 1]
}

test "a face whose middle is inside a head stays, though that head has a bun as large" {
  bun = circle(2000.0, 470.0, 110.0)
  expect faces(parent + [bun] + smiley(2150.0, 950.0, 90.0)).all(face => face == 1)
}

test "a bun, a hat, ears and large eyes stay, even if they're drawn before the face" (seed: u16) {
  trimmings = each(
    [
      circle(2000.0, 470.0, 110.0), bow(2000.0, 440.0, 200.0, 0.0), bow(2000.0, 490.0, 200.0, 0.0),
    ].list(),
    [oval(2000.0, 480.0, 600.0, 300.0), dot(1900.0, 450.0), dot(2100.0, 450.0)].list(),
    [1720.0, 2280.0].flat_map(x => [circle(x, 800.0, 55.0), dot(x, 800.0)]),
    [1890.0, 2110.0].flat_map(x => smiley(x, 750.0, 100.0)),
  )

  var rng = random.new(seed), rest = parent[1..] + trimmings[1..]
  rng.shuffle(edit rest)
  expect faces([parent[0], trimmings[0]] + rest).all(face => face == 1)
}

test "a bun that's drawn before its head stays too" {
  expect faces([circle(2000.0, 470.0, 110.0)] + parent) == [1, 1, 1, 1, 1]
}

test "a child takes none of the marks of a parent with any looks" (looks: Looks, seed: u16) {
  var picture = Drawing()
  for line in doodle(looks, Vector { x: 2000.0, y: 800.0 }, seed) {
    picture.apply(:draw(1, line.stroke, line.ink))
  }

  (marks, before) = (picture.marks_of(1), roles(picture, 1))
  draw(edit picture, each(beside, in_front, smiley(1720.0, 1080.0, 120.0)))
  expect picture.marks_of(1) == marks
    and roles(picture, 1) == before
    and roles(picture, 2) == smiley_roles
}

test "a child who was saved as extras stays so, until their face is completed again" {
  var picture = Drawing()
  draw_on(edit picture, 1, parent + beside)
  picture.apply(:set_family(1, true))
  picture.apply(:erase(4))
  draw(edit picture, [parent[3], dot(2390.0, 805.0)])
  expect picture.marks.all(mark => mark.face == 1)

  picture.apply(:erase(8))
  draw(edit picture, beside[3..])
  expect picture.marks_of(2).map(mark => mark.id) == [5, 6, 7, 10, 11] and picture.family == [1]
}

data Spot { center: Vector, radius: F64 }

// Two to four heads of any size, each on any side of an earlier one. They may overlap or stand
// clear, but no head's middle is in another.
fn huddle(edit rng: random.Rng) -> List<Spot> {
  var spots = [Spot { center: Vector { x: 2000.0, y: 800.0 }, radius: 240.0 }].list()
  size = rng.between(2, 4)
  while spots.size < size {
    by = spots[rng.below(spots.size)]
    (radius, angle) = (60.0 + 240.0 * rng.float(), tau * rng.float())
    distance = (by.radius + radius) * (0.6 + 0.8 * rng.float())
    center = by.center + Vector { x: angle.cos(), y: angle.sin() } * distance
    if spots.all(it => it.center.distance_to(center) > 1.15 * max(it.radius, radius)) {
      spots.push(Spot { center, radius })
    }
  }

  spots
}

fn expect_one_person_each(seed: u32) {
  var rng = random.new(seed), strokes = List<(Int, Text, Figure)>()
  spots = huddle(edit rng)
  for who, spot in spots {
    for i, figure in smiley(spot.center.x, spot.center.y, spot.radius) {
      strokes.push((who, ["head", "eye", "eye", "mouth"][i], figure))
    }
  }

  rng.shuffle(edit strokes)
  var picture = Drawing(), meant = List.filled(spots.size, List<(Int, Text)>())
  for (who, role, figure) in strokes {
    meant[who].push((picture.next_id, role))
    draw(edit picture, [figure])
  }

  expect people_in(picture) == meant.sorted()
}

test "faces in a huddle are one person each, in whatever order their strokes come" (seed: u32) {
  expect_one_person_each(seed)
}

// A long search found these. Each has a face that waits, unread, among someone else's marks.
test "a face keeps its marks while a neighbor is finished over it" {
  expect_one_person_each(each(1947, 3395, 6228, 10271, 11028, 16176, 16783, 38358, 95250, 146221))
}

test "a baby's smile that ends where a neighbor's outline does is still the baby's" {
  drawn = smiley(1828.0, 1043.0, 76.0) + smiley(1808.0, 1300.0, 223.0)
  expect faces(drawn) == [1, 1, 1, 1, 2, 2, 2, 2]
}

test "faces that are added to a huddle one by one come to life at once, as strangers" (seed: u32) {
  var rng = random.new(seed), picture = Drawing()
  var spots = huddle(edit rng), family = List<Int>()
  rng.shuffle(edit spots)
  for count, spot in spots {
    before = people_in(picture)
    first = picture.next_id
    draw(edit picture, smiley(spot.center.x, spot.center.y, spot.radius))
    added = List.filled_by(4, i => (first + i, "{["head", "eye", "eye", "mouth"][i]}"))
    expect people_in(picture) == (before + [added]).sorted()
    expect picture.marks.filter(it => picture.family.has(it.face)).map(it => it.id) == family

    if rng.chance(0.5) {
      picture.apply(:set_family(picture.marks[4 * count].face, true))
      family += added.map(it => it.0)
    }
  }
}
