import json
import random
import ./drawing { Drawing, traveler }
import ./figures { bow, dot, lines }
import ./geometry { Vector }
import ./helpers {
  Kind, Sketch, add_person, circle, couple, draw, figures_of, hold, placard, roles, smiley,
  wide_eyed,
}
import ./link { Gift }
import ./pen
import ./sample

fn offset_of(picture: Drawing, x: Int, y: Int) -> (Int, Int) {
  var after = copy picture
  after.apply(:shift(1, Point { x, y }))
  offset = after.marks[0].stroke[0].minus(picture.marks[0].stroke[0])
  (offset.x, offset.y)
}

test "a move stops at each edge, and still slides along it" {
  expect offset_of(couple(), 500, -200) == (500, -200)
  expect offset_of(couple(), -5000, 30) == (-600, 30)
  expect offset_of(couple(), 5000, 5000) == (2300, 480)
  expect offset_of(couple(), -30, Int.min_value()) == (-30, -700)
}

test "what someone holds stops them too" {
  var picture = couple()
  hold(edit picture, 1, placard)
  expect offset_of(picture, 5000, -5000) == (1600, -500)
}

test "someone who's partly outside can come in, but goes no further out" {
  var picture = couple()
  hold(edit picture, 1, [lines([(1700.0, 900.0), (1700.0, 1800.0)])])
  expect offset_of(picture, 50, 50) == (50, 0) and offset_of(picture, 0, -50) == (0, -50)
  hold(edit picture, 1, [lines([(300.0, 600.0), (4100.0, 600.0)])])
  expect offset_of(picture, each(-50, 50), -50) == (0, -50)
}

test "a move takes one face's points all the same way, and none further out" (
  drawn: List<(Bool, i16, i16)>,
  x: i16,
  y: i16,
) {
  var before = couple()
  before.apply(:set_family(1, true))
  for (is_own, across, down) in drawn {
    point = Point { x: 2000 + across / 12, y: 800 + down / 30 }
    before.apply(:draw(if is_own { 1 } else { 2 }, [point], :red))
  }

  var after = copy before
  after.apply(:shift(1, Point { x, y }))
  expect after.marks_of(2) == before.marks_of(2) and after.family == [1]

  offset = after.marks[0].stroke[0].minus(before.marks[0].stroke[0])
  for i, mark in before.marks_of(1) {
    expect after.marks_of(1)[i].stroke == mark.stroke.map(point => point.plus(offset))
    for from in mark.stroke {
      to = from.plus(offset)
      expect min(from.x, 700) <= to.x <= max(from.x, 4000)
      expect min(from.y, 0) <= to.y <= max(from.y, 1580)
    }
  }
}

test "the traveler can't be moved, and a banner can" {
  var picture = sample.first_drawing()
  hold(edit picture, 5, placard)
  expect [traveler, 1, 5].map(face => picture.allows(:shift(face, Point { x: 50 })))
    == [false, true, true]
}

// A search found this face, whose upper dots are on the very line between a pair of eyes and one.
fn close_call(x: F64, y: F64) -> Drawing {
  var picture = Drawing()
  for (across, down) in [(1350.0, 750.0), (1500.0, 840.0), (1560.0, 1000.0)] {
    picture.apply(:draw(1, pen.stroke_through(dot(x + across, y + down)), :black))
  }

  picture
}

test "a face that would be read otherwise in its new place keeps its roles, in a link too" {
  (x, y) = (-550, 150)
  var picture = close_call(0.0, 0.0)
  expect roles(picture, 1) == "extra eye mouth"
  expect roles(close_call(F64(x), F64(y)), 1) == "eye eye mouth"
  picture.apply(:shift(1, Point { x, y }))
  expect roles(picture, 1) == "extra eye mouth"
  expect roles(link.read(link.write(Gift { name: "", picture }) else "")?.picture else Drawing(), 1)
    == "extra eye mouth"
}

type Step = sketch(Sketch) | shift(face: u8, x: i16, y: i16) | give(mark: u8, to: u8)
type Steps = List<Step> where it.size <= 10

test "among strokes and giving, moves change no role, and are saved and sent" (steps: Steps) {
  var picture = couple()
  hold(edit picture, 1, [circle(600.0, 1600.0, 100.0)])
  for step in steps {
    match step {
      :sketch(sketch) => draw(edit picture, figures_of(sketch))
      :give(mark, to) => picture.apply(:give(:mark(1 + mark % 12), 1 + to % 3, :wear))
      :shift(number, x, y) => {
        face = 1 + Int(number) % 3
        before = roles(picture, face)
        picture.apply(:shift(face, Point { x, y }))
        expect roles(picture, face) == before
      }
    }
  }

  gift = Gift { name: "", picture }
  expect link.read(link.write(gift) else "") == gift
  expect json.try_decode<Drawing>(json.encode(picture)) == picture
}

test "once one person is over another, a stroke on them takes nothing from either" {
  set_time_limit(120s)
  kinds = (each(Kind.all), each(Kind.all))
  var rng = random.new(1)
  for _ in 0..60 {
    var picture = Drawing()
    for (kind, x) in [(kinds.0, 1500.0), (kinds.1, 3000.0)] {
      seed = rng.below(10_000)
      add_person(
        edit picture,
        kind,
        Vector { x, y: 800.0 },
        radius: F64(110 + seed % 150),
        seed: seed,
      )
    }

    (x, y) = (rng.below(500) - 250, rng.below(500) - 250)
    picture.apply(:shift(1, Point { x: 1500 + x, y }))
    before = copy picture.marks
    draw(edit picture, [bow(F64(3000 + x / 2), F64(800 + y / 2 + rng.below(100)), 100.0, 20.0)])
    expect picture.marks[..before.size] == before
  }
}

test "a child who's begun beside a parent is still parted from them after a move" {
  child = smiley(1790.0, 900.0, 90.0)
  var picture = couple()
  draw(edit picture, child[..3])
  expect picture.marks_of(1).size == 7
  picture.apply(:shift(1, Point { x: 300 }))
  draw(edit picture, smiley(2090.0, 900.0, 90.0)[3..])
  expect [1, 2, 3].all(face => roles(picture, face) == "head eye eye mouth")
}

test "a head only joins unfinished faces that have been moved the same way" {
  (moved, count) = each(([1].list(), 2), ([2].list(), 2), ([1, 2].list(), 1))
  var picture = Drawing()
  draw(edit picture, wide_eyed[..each(2, 6)])
  for face in moved { picture.apply(:shift(face, Point { y: -20 })) }
  before = copy picture.marks
  draw(edit picture, [circle(2000.0, 900.0, 400.0)])
  expect hall.crowd_of(picture).size == count
  expect count == 1 or picture.marks[..before.size] == before
}
