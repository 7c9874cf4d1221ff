import ./figures { arc, bow, dot, lines, oval }
import ./helpers {
  Sketch, circle, couple, draw, figures_of, hold, loads, papers, placard, skip_ids, smiley,
}

test "a loop is paper, even one of two strokes, and lines and dots aren't" {
  expect papers(placard).size == 1
  expect papers([0.0, 0.5].map(from => arc(2200.0, 500.0, 400.0, 300.0, from, from + 0.5))).size
    == 1
  expect papers([dot(2000.0, 500.0), bow(2200.0, 500.0, 300.0, 40.0)]).size == 0
}

test "a loop that goes round a head isn't paper, but one that's on it or beside it is" {
  expect papers([circle(each(1500.0, 3000.0), 900.0, 300.0)]).size == 0
  expect papers([circle(1500.0, 900.0, 100.0)]).size == 1

  // The head is in this one's box, but not in its line.
  corners = [(1300.0, 200.0), (2400.0, 200.0), (2400.0, 1300.0), (1300.0, 200.0)]
  expect papers([lines(corners)]).size == 1
}

test "a large load is behind a small one" {
  var picture = couple()
  hold(edit picture, 1, [circle(2100.0, 700.0, 50.0)])
  hold(edit picture, 2, placard)
  expect loads(picture).map(it => it.face) == [2, 1]
}

test "someone whose marks are all Held is a banner, and has lost their heart for good" {
  var picture = couple()
  picture.apply(:set_family(1, true))
  for id in 1..=4 { picture.apply(:correct(id, :held)) }
  picture.apply(:set_family(1, true))
  expect hall.crowd_of(picture).map(it => it.face) == [2] and loads(picture)[0].marks.size == 4
  picture.apply(:correct(1, none))
  expect hall.crowd_of(picture).map(it => (it.face, it.is_family)) == [(1, false), (2, false)]
}

type Sketches = List<(Sketch, u8?)> where it.size <= 10

test "the crowd comes out the same with and without what anyone holds" (sketches: Sketches) {
  var full = Drawing(), bare = Drawing()
  for (sketch, holder) in sketches {
    drawn = figures_of(sketch)
    if holder is some(number) {
      face = 1 + Int(number) % 4
      hold(edit full, face, drawn)
      skip_ids(edit bare, drawn.size)
      if number / 4 % 2 == 1 { full.apply(:give(:mark(full.next_id - 1), face, :hold)) }
    } else {
      draw(edit full, drawn)
      draw(edit bare, drawn)
    }

    // Faces' numbers are left out, as a banner uses one up.
    crowds =
      [full, bare].map(picture => hall.crowd_of(picture).map(it => (it.puppet, it.is_family)))
    expect crowds[0] == crowds[1]
  }
}

test "a held smiley doesn't keep a pair of eyes from being gathered, and goes with them" {
  var picture = Drawing()
  draw(edit picture, [oval(1800.0, 900.0, 240.0, 240.0), oval(2200.0, 900.0, 240.0, 240.0)])
  hold(edit picture, 2, smiley(3000.0, 500.0, 130.0))
  draw(edit picture, [oval(2000.0, 1000.0, 900.0, 900.0)])
  expect picture.marks.all(mark => mark.face == 1)
}

test "a face that's completed round a Held mark doesn't take it" {
  var picture = couple()
  hold(edit picture, 2, [bow(1830.0, 810.0, 60.0, 0.0)])
  draw(edit picture, smiley(1830.0, 900.0, 120.0))
  expect picture.marks[8..].map(mark => mark.face) == [2, 3, 3, 3, 3]
}
