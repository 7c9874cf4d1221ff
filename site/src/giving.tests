// What giving does to a drawing, and that no stroke undoes it.
import json
import ./drawing { Drawing, Edit, Mark, Way, traveler }
import ./figures { bow, dot, oval }
import ./hall
import ./helpers { Sketch, circle, couple, draw, figures_of, hold, placard, smiley, wide_eyed }
import ./link { Gift }
import ./sample

fn owners(picture: Drawing) -> List<Int> { picture.marks.map(mark => mark.face) }

test "giving changes whose a mark is and its correction, and no point, ink or receiver's heart" {
  var picture = couple()
  picture.apply(:correct(2, :brow))
  picture.apply(:set_family(1, true))
  (way, role) = each((Way.wear, drawing.Role.extra), (:hold, :held))
  before = copy picture.marks

  picture.apply(:give(:mark(2), 2, way))
  expect picture.marks[1] == Mark { ..before[1], face: 2, correction: role, is_given: true }
  expect owners(picture) == [1, 2, 1, 1, 2, 2, 2, 2] and picture.family == [1]

  picture.apply(:give(:all_of(1), 2, way))
  expect picture.marks[..4]
    == before[..4].map(it => Mark { ..it, face: 2, correction: role, is_given: true })
  expect picture.marks[4..] == before[4..] and picture.family.is_empty()
}

test "the traveler can't hold, give or be given anything, and a banner can't be given anything" {
  var picture = sample.first_drawing()
  hold(edit picture, 5, placard)
  stroke = picture.marks[0].stroke
  refused: List<Edit> = [
    :correct(1, :held),
    :draw_held(traveler, stroke, :black),
    :give(:mark(1), 1, :wear),
    :give(:all_of(traveler), 1, :hold),
    :give(:all_of(1), traveler, :wear),
    :give(:all_of(1), 5, :hold),
    :give(:all_of(1), 6, :wear),
    :give(:all_of(1), 1, :hold),
  ]

  allowed: List<Edit> = [
    :correct(1, :extra),
    :correct(20, :held),
    :draw_held(5, stroke, :black),
    :give(:all_of(5), 1, :wear),
  ]

  expect not refused.any(it => picture.allows(it)) and allowed.all(it => picture.allows(it))
}

const streak = bow(1830.0, 810.0, 60.0, 0.0)

test "a face that's completed round a given mark doesn't take it, whatever its role is by then" {
  var picture = couple()
  draw(edit picture, [streak])
  picture.apply(:give(:mark(9), 2, :wear))
  picture.apply(:correct(9, each(none, some(drawing.Role.extra), :brow, :eye, :head)))
  draw(edit picture, smiley(1830.0, 900.0, each(120.0, 98.0)))
  expect owners(picture)[8..] == [2, 3, 3, 3, 3]
}

test "a child is parted from the very person who was given a mark in its loop, without that mark" {
  var picture = couple()
  draw(edit picture, [bow(3260.0, 840.0, 30.0, 0.0)])
  picture.apply(:give(:mark(9), 2, :wear))
  draw(edit picture, smiley(3260.0, 900.0, 90.0))
  expect owners(picture)[8..] == [2, 3, 3, 3, 3]
}

test "given marks make no face of a loop, and a given loop keeps the face that's drawn in it" {
  child = smiley(3290.0, 900.0, 90.0)
  var picture = couple()
  draw(edit picture, child[..3])
  for id in each([9].list(), [10, 11].list()) {
    picture.apply(:give(:mark(id), 2, :wear))
    picture.apply(:correct(id, none))
  }

  draw(edit picture, child[3..])
  expect owners(picture)[8..] == [2, 2, 2, 2]
}

// Two large eyes that are taken for two people, and a dot for each that's far from both.
fn eyes_with_given_dots(receivers: [Int], way: Way) -> Drawing {
  var picture = Drawing()
  draw(edit picture, [circle(1800.0, 900.0, 120.0), circle(2200.0, 900.0, 120.0)])
  for face in receivers {
    draw(edit picture, [dot(1400.0 + 400.0 * F64(face), 400.0)])
    picture.apply(:give(:mark(picture.next_id - 1), face, way))
  }

  draw(edit picture, [oval(2000.0, 1000.0, 900.0, 900.0)])
  picture
}

test "a head round two eyes goes to the one who has a given mark, and takes no other's" {
  expect owners(eyes_with_given_dots([2], each(Way.all))) == [2, 2, 2, 2]
  expect owners(eyes_with_given_dots([1, 2], :wear)) == [1, 2, 1, 2, 1]
  expect owners(eyes_with_given_dots([1, 2], :hold)) == [1, 1, 1, 2, 1]
}

test "a head round large eyes with a nose and a smile doesn't join two who wear given marks" {
  var picture = Drawing()
  draw(edit picture, wide_eyed)
  picture.apply_all([:give(:mark(5), 2, :wear), :give(:mark(4), 1, :wear)])
  before = owners(picture)
  draw(edit picture, [circle(2000.0, 900.0, 400.0)])
  expect owners(picture)[..6] == before
}

// A long search found this. The ring was merged into the left, and parted again without its given
// mark.
test "a given mark doesn't end up with someone whom its receiver was part of for a while" {
  var picture = couple()
  draw(edit picture, [circle(2000.0, 800.0, 70.0)])
  picture.apply_all([
    :give(:mark(6), 1, :wear), :give(:mark(3), 1, :hold), :give(:mark(2), 3, :hold),
  ])
  draw(edit picture, smiley(2008.0, 800.0, 112.0))
  expect picture.marks[1].face == 3
}

type Step = sketch(Sketch) | give(mark: u8, to: u8, way: Way) | guess(mark: u8)
type Steps = List<Step> where it.size <= 16

test "whatever is drawn, a given mark stays with its receiver, and is saved and sent as one" (
  steps: Steps,
) {
  var picture = couple(), receivers = Map<Int, Int>()
  for step in steps {
    match step {
      :sketch(sketch) => draw(edit picture, figures_of(sketch))
      :guess(mark) => picture.apply(:correct(1 + Int(mark) % picture.marks.size, none))
      :give(mark, to, way) => {
        crowd = hall.crowd_of(picture)
        if crowd.is_empty() { continue }
        (id, face) = (1 + Int(mark) % picture.marks.size, crowd[Int(to) % crowd.size].face)
        picture.apply(:give(:mark(id), face, way))
        receivers[id] = face
      }
    }

    expect receivers.all((id, face) => picture.marks[id - 1].face == face)
  }

  gift = Gift { name: "", picture }
  expect link.read(link.write(gift) else "") == gift
  expect json.try_decode<Drawing>(json.encode(picture)) == picture
}

test "a drawing that was saved before giving opens with nothing given" {
  saved = `{"marks":[{"id":1,"face":1,"stroke":[{"x":1,"y":2}],"ink":"red","correction":"extra"}],`
    + `"family":[1],"next_id":2}`
  picture = json.try_decode<Drawing>(saved) else panic("It's whole.")
  expect picture.marks.map(it => (it.correction, it.is_given))
    == [(some(drawing.Role.extra), false)]
}
