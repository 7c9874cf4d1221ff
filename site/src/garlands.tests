// That a loop round people makes no difference to them.
import math { tau }
import random
import ./doodles
import ./drawing { Drawing }
import ./figures { Figure, arc, bow, dot, lines, oval }
import ./geometry { Area, Point, Vector }
import ./hall
import ./helpers { Kind, add_person, circle, draw, faces, heart, people_in, skip_ids, smiley }
import ./outlines { Outline }
import ./pen
import ./sample

fn between(edit rng: random.Rng, low: F64, high: F64) -> F64 { low + (high - low) * rng.float() }

type FaceKind = Kind where it != :bare_loop

// A row of finished faces, which are numbered from 1. Gives the area that their heads cover.
fn add_row(edit picture: Drawing, kinds: [FaceKind], edit rng: random.Rng) -> Area {
  var x = 1200.0
  for kind in kinds {
    center = Vector { x, y: between(edit rng, 750.0, 950.0) }
    if kind == :doodle {
      add_person(edit picture, kind, center, seed: rng.below(10_000))
    } else {
      add_person(edit picture, kind, center, radius: between(edit rng, 90.0, 230.0))
    }

    x += between(edit rng, 520.0, 800.0)
  }

  Area.covering(hall.crowd_of(picture).map(it => it.puppet.head)) else panic("Someone is there.")
}

// An oval, a heart or a box, of any size and to any side, that goes round everyone's head.
fn loop_round(picture: Drawing, heads: Area, edit rng: random.Rng) -> Figure {
  loop {
    x = heads.center().x + between(edit rng, -450.0, 450.0)
    y = heads.center().y + between(edit rng, -200.0, 200.0)
    width = heads.width() + between(edit rng, 50.0, 1200.0)
    height = heads.height() + between(edit rng, 50.0, 1000.0)
    corners = Area.centered(Vector { x, y }, width, height).corners()
    figures = [
      oval(x, y, width, height),
      heart(x, y, width, height),
      [0, 1, 3, 2, 0].map(i => corners[i]),
    ]
    figure = figures[rng.below(3)]
    ring = Outline.of([pen.stroke_through(figure)])
    is_round_all = hall.crowd_of(picture).all(it => {
      head = it.puppet.head
      ring.contains(head.center()) and head.corners().count(corner => ring.contains(corner)) >= 3
    })

    if is_round_all { return figure }
  }
}

// A tap, a line or a ring on a head, or else a tuft or an ear at its edge.
fn stroke_on(head: Area, edit rng: random.Rng) -> Figure {
  (angle, out) = (tau * rng.float(), 0.35 * rng.float())
  x = head.center().x + out * head.width() * angle.cos()
  y = head.center().y + out * head.height() * angle.sin()
  size = head.width() * between(edit rng, 0.1, 0.25)
  match rng.below(5) {
    0 => dot(x, y)
    1 => bow(x, y, size, 0.2 * size)
    2 => circle(x, y, size / 2.0)
    3 => lines([(x, head.top + 40.0), (x + 20.0, head.top - 70.0)])
    else => circle(if angle < 3.0 { head.left } else { head.right }, head.center().y, size / 2.0)
  }
}

// A ring may become the head of a face that had no outline, and leave less of a face to draw on.
fn is_on_someone(figure: Figure, picture: Drawing) -> Bool {
  area = Area.around(pen.stroke_through(figure))
  hall.crowd_of(picture).any(it => it.puppet.head.overlaps(area))
}

// Draws on the people in a drawing whose last mark is a loop, and on those in `bare`, which has had
// it erased.
fn expect_the_same(edit ringed: Drawing, edit bare: Drawing, edit rng: random.Rng) {
  id = ringed.next_id - 1
  heads = hall.crowd_of(bare).map(it => it.puppet.head)
  for _ in 0..5 {
    figure = stroke_on(heads[rng.below(heads.size)], edit rng)
    if not is_on_someone(figure, bare) { continue }
    draw(edit ringed, [figure])
    draw(edit bare, [figure])
    expect people_in(ringed, without: [id]) == people_in(bare, without: [id])
  }
}

type Row = List<FaceKind> where 1 <= it.size <= 3

test "strokes on a face do what they would without another person's loop round it" (
  row: Row,
  seed: u32,
) {
  var rng = random.new(seed), ringed = Drawing()
  heads = add_row(edit ringed, row, edit rng)
  garland = loop_round(ringed, heads, edit rng)
  ringed.apply(:draw(ringed.unused_face(), pen.stroke_through(garland), :black))
  var bare = copy ringed
  bare.apply(:erase(ringed.next_id - 1))
  expect_the_same(edit ringed, edit bare, edit rng)
}

type Couple = List<FaceKind> where 2 <= it.size <= 3

fn expect_loop_to_change_nothing(row: [FaceKind], seed: u32) {
  var rng = random.new(seed), ringed = Drawing()
  heads = add_row(edit ringed, row, edit rng)

  // A small face with no outline is read as having a nose and no mouth, and the rule isn't for
  // those.
  if hall.crowd_of(ringed).count(it => it.puppet.is_finished) < row.size { return }
  ringed.apply(:set_family(1 + rng.below(row.size), true))
  garland = loop_round(ringed, heads, edit rng)

  var bare = copy ringed
  id = bare.next_id
  skip_ids(edit bare, 1)

  draw(edit ringed, [garland])
  expect ringed.marks[..bare.marks.size] == bare.marks and ringed.family == bare.family
  expect people_in(ringed, without: [id]) == people_in(bare, without: [id])
  expect_the_same(edit ringed, edit bare, edit rng)

  // By now they may not be read as finished. Taps all over the loop still take nothing from them.
  theirs = ringed.marks.filter(mark => mark.id < id)
  area = Area.around(pen.stroke_through(garland))
  for _ in 0..4 {
    x = between(edit rng, area.left, area.right)
    draw(edit ringed, [dot(x, between(edit rng, area.top, area.bottom))])
  }

  expect ringed.marks[..theirs.size] == theirs
}

test "a loop round finished faces changes no mark, role or heart of theirs, then or later" (
  row: Couple,
  seed: u32,
) {
  expect_loop_to_change_nothing(row, seed)
}

// A search found this. A tap in the loop made one face of all their marks.
test "a loop takes nothing from a couple whom later strokes have left unfinished" {
  expect_loop_to_change_nothing([:no_outline, :no_outline], 1218962380)
}

const pair = smiley(1700.0, 900.0, 200.0) + smiley(2400.0, 900.0, 200.0)

test "what's drawn in a garland and clear of the faces is the garland's, as is a second line round it" {
  later = [dot(2050.0, 560.0), oval(2050.0, 900.0, 1500.0, 900.0)]
  expect faces(pair + [oval(2050.0, 900.0, 1400.0, 800.0)] + later)[8..] == [3, 3, 3]
}

test "a baby who's drawn at the shoulder, inside a garland, is a person" {
  baby = smiley(2050.0, 1100.0, each(90.0, 120.0))
  expect faces(pair + [oval(2050.0, 900.0, 1500.0, 1000.0)] + baby)[8..] == [3, 4, 4, 4, 4]
}

test "a child who's moved onto a parent's face gets what's drawn on them, and nothing beside" {
  var picture = Drawing()
  draw(edit picture, smiley(1500.0, 900.0, 400.0) + smiley(3000.0, 900.0, 110.0))
  picture.apply(:shift(2, Point { x: -1300 }))
  draw(edit picture, [dot(1620.0, 920.0), dot(1540.0, 920.0)])
  expect picture.marks[8..].map(mark => mark.face) == [2, 1]
}

test "a loop that's an Extra of one of a couple is someone new once it would be their head" {
  var picture = Drawing()
  draw(edit picture, pair + [oval(1800.0, 900.0, 1900.0, 900.0)])
  picture.apply(:set_family(1, true))
  expect picture.marks[8].face == 1

  // With a tuft, there's more in the loop than in the head.
  draw(edit picture, [lines([(1700.0, 690.0), (1720.0, 620.0)])])
  expect picture.marks[8..].map(mark => mark.face) == [3, 1] and picture.family == [1]
}

test "a loop in two halves takes nothing from a couple, and leaves them their roles" {
  var picture = Drawing()
  draw(edit picture, each(pair, pair[1..4] + pair[5..], pair[..4] + pair[5..]))
  before = people_in(picture)
  turn = each(0.0, 0.25, 0.5, 0.75)
  for from in [turn, turn + 0.5] {
    draw(edit picture, [arc(2050.0, 900.0, 1500.0, 900.0, from, from + 0.5)])
  }

  expect people_in(picture, without: [picture.next_id - 2, picture.next_id - 1]) == before
}

test "a loop round two finished faces doesn't make them one" {
  couple = [1000.0, 1600.0].flat_map(x => {
    [
      oval(x, 1000.0, 440.0, 500.0),
      dot(x - 80.0, 950.0),
      dot(x + 80.0, 950.0),
      bow(x, 1100.0, 150.0, 0.0),
    ]
  })

  expect faces(couple + [oval(1300.0, 1000.0, 1400.0, 900.0)])[..8] == [1, 1, 1, 1, 2, 2, 2, 2]
}

test "a loop round two people doesn't claim what's then drawn on them" {
  couple = smiley(1000.0, 1000.0, 240.0) + smiley(1600.0, 1000.0, 240.0)
  hair = lines([(1600.0, 750.0), (1620.0, 680.0)])
  expect faces(couple + [oval(1150.0, 1000.0, 1500.0, 900.0), hair])[8..] == [1, 2]
}

test "a loop round two of the first crowd leaves them their faces" {
  var picture = sample.first_drawing()
  before = picture.marks
  draw(edit picture, [oval(2010.0, 950.0, 1700.0, 1200.0)])
  expect picture.marks[..before.size].map(mark => mark.face) == before.map(mark => mark.face)
}

// A loop across the top of a head may still take hair or a brow, if they look like a face in it.
fn expect_loops_to_spare_faces(seed: u32) {
  var rng = random.new(seed), picture = Drawing()
  for i, spot in hall.front_row[..3] {
    sample.add_doodle(edit picture, i + 1, doodles.random_looks(Int(seed) + i), spot, seed)
  }

  crowd = hall.crowd_of(picture)
  for _ in 0..5 {
    (x, y) = (900.0 + 1600.0 * rng.float(), 500.0 + 900.0 * rng.float())
    loop_drawn = oval(x, y, 100.0 + 2400.0 * rng.float(), 100.0 + 1500.0 * rng.float())
    var after = copy picture
    draw(edit after, [loop_drawn])

    ring = Outline.of([pen.stroke_through(loop_drawn)])
    is_round_couple = crowd.count(person => ring.contains(person.puppet.head.center())) >= 2
    for person in crowd {
      kept = after.marks_of(person.face).map(mark => mark.id)
      lost = person.puppet.parts.filter(part => not kept.has(part.id)).map(part => part.role)
      expect lost.filter(role => is_round_couple or role is not :extra | :brow) == []
    }
  }
}

test "no loop takes a finished person's face, and one round a couple takes nothing" (seed: u32) {
  expect_loops_to_spare_faces(seed)
}

// A long search found these.
test "a long thin loop across a row of faces takes no eye or mouth" {
  expect_loops_to_spare_faces(each(1195025619, 7839, 11417, 49018))
}

test "a loop that goes round one person, off center, leaves them their face" {
  expect faces(smiley(2000.0, 800.0, 240.0) + [oval(2180.0, 620.0, 1600.0, 1600.0)])[..4]
    == [1, 1, 1, 1]
}
