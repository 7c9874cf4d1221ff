import ./figures { Figure, arc, bow, dot, lines }
import ./helpers { circle }
import ./pen

fn outline(drawn: [Figure]) -> Outline { Outline.of(drawn.map(pen.stroke_through)) }

test "a circle contains what's within its radius, however it was drawn" (x: i8, y: i8) {
  drawn = each(
    [circle(0.0, 0.0, 100.0)].list(),
    [arc(0.0, 0.0, 200.0, 200.0, 0.0, -2.0)].list(),
    [arc(0.0, 0.0, 200.0, 200.0, -0.23, 0.23), arc(0.0, 0.0, 200.0, 200.0, 0.27, 0.73)].list(),
    [arc(0.0, 0.0, 200.0, 200.0, -0.23, 0.23), arc(0.0, 0.0, 200.0, 200.0, 0.73, 0.27)].list(),
  )

  place = Vector { x: F64(x), y: F64(y) }
  if not place.length().is_near(100.0, 4.0) {
    expect outline(drawn).contains(place) == (place.length() < 100.0)
  }
}

test "a loop encloses a mark that pokes out, but not one that passes through or goes round it" {
  loop_drawn = outline([circle(0.0, 0.0, 100.0)])
  expect loop_drawn.encloses(outline([bow(40.0, 40.0, 150.0, 10.0)]))
  expect not loop_drawn.encloses(outline([dot(85.0, 85.0)]))
  expect not loop_drawn.encloses(outline([lines([(-98.0, 92.0), (98.0, 92.0)])]))
  expect not loop_drawn.encloses(outline([circle(0.0, 0.0, 150.0)]))
}
