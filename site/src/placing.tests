import math { tau }
import random
import ./figures { Figure, arc, bow, dot, lines, oval }
import ./geometry { Vector }
import ./helpers { circle, draw, faces, hood, people_in, smiley }
import ./pen

const head = oval(1000.0, 1000.0, 440.0, 500.0)

test "a head beside another is someone new, even if they touch" {
  expect faces([head, oval(1400.0, 1000.0, 440.0, 500.0), dot(1330.0, 950.0), dot(1080.0, 950.0)])
    == [1, 2, 2, 1]
}

test "hair, an ear, a bun and a hat stay with their head" {
  hair = lines([(1250.0, 800.0), (1300.0, 1300.0)])
  ear = oval(740.0, 1000.0, 90.0, 120.0)
  bun = oval(1150.0, 690.0, 220.0, 220.0)
  hat = lines([(780.0, 790.0), (780.0, 400.0), (1220.0, 400.0), (1220.0, 790.0), (780.0, 790.0)])
  expect faces([head, hair, ear, bun, hat]) == [1, 1, 1, 1, 1]
}

test "a neighbor's head may be drawn in two halves" {
  halves = [
    arc(1560.0, 1000.0, 440.0, 500.0, 0.25, 0.75),
    arc(1560.0, 1000.0, 440.0, 500.0, -0.25, 0.25),
  ]
  expect faces([head, halves[0], halves[1]]) == [1, 2, 2]
}

test "a loop round two finished faces doesn't make them one" {
  couple = [1000.0, 1600.0].flat_map(x => {
    [
      oval(x, 1000.0, 440.0, 500.0),
      dot(x - 80.0, 950.0),
      dot(x + 80.0, 950.0),
      bow(x, 1100.0, 150.0, 0.0),
    ]
  })

  expect faces(couple + [oval(1300.0, 1000.0, 1400.0, 900.0)])[..8] == [1, 1, 1, 1, 2, 2, 2, 2]
}

test "a mark in the corner of a square head is that head's, though a neighbor's middle is nearer" {
  box = lines([(800.0, 800.0), (1200.0, 800.0), (1200.0, 1200.0), (800.0, 1200.0), (800.0, 800.0)])
  expect faces([box, circle(1480.0, 1180.0, 270.0), dot(1180.0, 1180.0)]) == [1, 2, 1]
}

test "marks in a loop between two people stay with the loop" {
  couple = [circle(1000.0, 1000.0, 240.0), circle(1700.0, 1000.0, 240.0)]
  expect faces(couple + smiley(1340.0, 1000.0, 90.0)[..3]) == [1, 2, 1, 1, 1]
}

test "a loop round two people doesn't claim what's then drawn on them" {
  couple = smiley(1000.0, 1000.0, 240.0) + smiley(1600.0, 1000.0, 240.0)
  hair = lines([(1600.0, 750.0), (1620.0, 680.0)])
  expect faces(couple + [oval(1150.0, 1000.0, 1500.0, 900.0), hair])[8..] == [1, 2]
}

// Work that grows with the cube of the marks would run past the limit on a test.
test "a stroke is placed in good time on a face that's covered in small marks of any kind" {
  small = each(dot(0.0, 0.0), bow(0.0, 0.0, 40.0, 5.0), circle(0.0, 0.0, 20.0))
  var picture = Drawing()
  draw(edit picture, smiley(2000.0, 800.0, 500.0))
  for i in 0..2500 {
    spot = Vector { x: F64(1700 + i * 37 % 601), y: F64(500 + i * 11 % 599) }
    picture.apply(:draw(1, pen.stroke_through(small.map(place => place + spot)), :black))
  }

  draw(edit picture, [dot(2000.0, 800.0)])
  expect picture.marks_of(1).size == 2505
}

data Spot { center: Vector, radius: F64 }

// Two to four heads of any size, each on any side of an earlier one. They may overlap or stand
// clear, but no head's middle is in another.
fn huddle(edit rng: random.Rng) -> List<Spot> {
  var spots = [Spot { center: Vector { x: 2000.0, y: 800.0 }, radius: 240.0 }].list()
  size = rng.between(2, 4)
  while spots.size < size {
    by = spots[rng.below(spots.size)]
    (radius, angle) = (60.0 + 240.0 * rng.float(), tau * rng.float())
    distance = (by.radius + radius) * (0.6 + 0.8 * rng.float())
    center = by.center + Vector { x: angle.cos(), y: angle.sin() } * distance
    if spots.all(it => it.center.distance_to(center) > 1.15 * max(it.radius, radius)) {
      spots.push(Spot { center, radius })
    }
  }

  spots
}

fn expect_one_person_each(seed: u32) {
  var rng = random.new(seed), strokes = List<(Int, Text, Figure)>()
  spots = huddle(edit rng)
  for who, spot in spots {
    for i, figure in smiley(spot.center.x, spot.center.y, spot.radius) {
      strokes.push((who, ["head", "eye", "eye", "mouth"][i], figure))
    }
  }

  rng.shuffle(edit strokes)
  var picture = Drawing(), meant = List.filled(spots.size, List<(Int, Text)>())
  for (who, role, figure) in strokes {
    meant[who].push((picture.next_id, role))
    draw(edit picture, [figure])
  }

  expect people_in(picture) == meant.sorted()
}

test "faces in a huddle are one person each, in whatever order their strokes come" (seed: u32) {
  expect_one_person_each(seed)
}

// A long search found these. Each has a face that waits, unread, among someone else's marks.
test "a face keeps its marks while a neighbor is finished over it" {
  expect_one_person_each(each(1947, 3395, 6228, 10271, 11028, 16176, 16783, 38358, 95250, 146221))
}

test "a baby's smile that ends where a neighbor's outline does is still the baby's" {
  drawn = smiley(1828.0, 1043.0, 76.0) + smiley(1808.0, 1300.0, 223.0)
  expect faces(drawn) == [1, 1, 1, 1, 2, 2, 2, 2]
}

test "faces that are added to a huddle one by one come to life at once, as strangers" (seed: u32) {
  var rng = random.new(seed), picture = Drawing()
  var spots = huddle(edit rng), family = List<Int>()
  rng.shuffle(edit spots)
  for count, spot in spots {
    before = people_in(picture)
    first = picture.next_id
    draw(edit picture, smiley(spot.center.x, spot.center.y, spot.radius))
    added = List.filled_by(4, i => (first + i, "{["head", "eye", "eye", "mouth"][i]}"))
    expect people_in(picture) == (before + [added]).sorted()
    expect picture.marks.filter(it => picture.family.has(it.face)).map(it => it.id) == family

    if rng.chance(0.5) {
      picture.apply(:set_family(picture.marks[4 * count].face, true))
      family += added.map(it => it.0)
    }
  }
}

test "hair that curves under the chin stays hair, in whatever order the strokes come" (seed: u32) {
  var rng = random.new(seed), picture = Drawing()
  hair = hood(2000.0, 900.0, 280.0, 190.0 + 300.0 * rng.float())
  figures = [hair] + smiley(2000.0, 900.0, 200.0)
  var order = List.filled_by(figures.size, i => i)
  rng.shuffle(edit order)
  draw(edit picture, order.map(i => figures[i]))
  expect people_in(picture).map(marks => marks.map(it => it.1))
    == [order.map(i => "{["extra", "head", "eye", "eye", "mouth"][i]}")]
}
