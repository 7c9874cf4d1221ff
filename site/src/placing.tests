import random
import ./drawing { Drawing, traveler }
import ./figures { bow, dot }
import ./geometry { Vector }
import ./hall
import ./helpers { circle, draw, draw_on, hood, people_in, place, smiley }
import ./pen

// Work that grows with the cube of the marks would run past the limit on a test.
test "a stroke is placed in good time on a face that's covered in small marks of any kind" {
  small = each(dot(0.0, 0.0), bow(0.0, 0.0, 40.0, 5.0), circle(0.0, 0.0, 20.0))
  var picture = Drawing()
  draw(edit picture, smiley(2000.0, 800.0, 500.0))
  for i in 0..2500 {
    spot = Vector { x: F64(1700 + i * 37 % 601), y: F64(500 + i * 11 % 599) }
    picture.apply(:draw(1, pen.stroke_through(small.map(place => place + spot)), :black))
  }

  draw(edit picture, [dot(2000.0, 800.0)])
  expect picture.marks_of(1).size == 2505
}

test "hair that curves under the chin stays hair, in whatever order the strokes come" (seed: u32) {
  var rng = random.new(seed), picture = Drawing()
  hair = hood(2000.0, 900.0, 280.0, 190.0 + 300.0 * rng.float())
  figures = [hair] + smiley(2000.0, 900.0, 200.0)
  var order = List.filled_by(figures.size, i => i)
  rng.shuffle(edit order)
  draw(edit picture, order.map(i => figures[i]))
  expect people_in(picture).map(marks => marks.map(it => it.1))
    == [order.map(i => "{["extra", "head", "eye", "eye", "mouth"][i]}")]
}

test "the traveler's marks are left alone, though they're kept at the same place" {
  var picture = Drawing()
  drawn = smiley(2000.0, 1000.0, 240.0)
  draw_on(edit picture, traveler, drawn)

  draw(edit picture, drawn)
  expect picture.marks.map(mark => mark.face) == [0, 0, 0, 0, 1, 1, 1, 1]
}

// Each is a place, a radius and how much of a face to draw there. The hall is read again after
// every stroke, so a long list would be slow.
type Scribbles = List<(i8, i8, u8, u8)> where it.size <= 12

test "no scribbles lose, repeat or change a stroke" (scribbles: Scribbles) {
  var picture = Drawing(), strokes = List<drawing.Stroke>()
  for (x, y, radius, count) in scribbles {
    for figure in smiley(F64(x) * 3.0, F64(y) * 3.0, F64(radius))[..1 + count % 4] {
      strokes.push(pen.stroke_through(figure))
      place(edit picture, pen.stroke_through(figure))
    }
  }

  shown = hall.crowd_of(picture).flat_map(person => person.puppet.parts).sorted_by(part => part.id)
  expect shown.size == strokes.size
  for i, part in shown { expect part.home == strokes[i] }
}
