import ./figures { Figure, arc, bow, dot, lines, oval }
import ./helpers { marks_from }

fn is_closed(figure: Figure) -> Bool { shapes_of(marks_from([figure]))[0].is_closed }

test "a loop is closed even if its ends miss or overshoot" {
  expect is_closed(oval(0.0, 0.0, 400.0, 500.0))
  expect is_closed(oval(0.0, 0.0, 400.0, 500.0).reversed())
  expect is_closed(arc(0.0, 0.0, 400.0, 400.0, 0.0, 0.85))
  expect is_closed(arc(0.0, 0.0, 400.0, 400.0, 0.0, 2.4))
  expect is_closed(dot(0.0, 0.0))
}

test "a line, a smile and a zigzag are open" {
  expect not is_closed(bow(0.0, 0.0, 200.0, 0.0))
  expect not is_closed(arc(0.0, 0.0, 400.0, 400.0, 0.0, 0.5))
  expect not is_closed(lines([(0.0, 0.0), (50.0, 90.0), (100.0, 0.0), (150.0, 90.0)]))
}

test "two lids make one shape, whichever way they're drawn" (is_backward: Bool) {
  lower = bow(0.0, 0.0, 120.0, 30.0)
  shapes = shapes_of(marks_from([
    bow(0.0, 0.0, 120.0, -30.0),
    bow(0.0, -70.0, 120.0, -20.0),
    if is_backward { lower.reversed() } else { lower },
  ]))
  expect shapes.map(shape => (shape.mark_ids, shape.is_closed)) == [([0, 2], true), ([1], false)]
}

test "two lids with different corrections stay apart" {
  var marks = marks_from([bow(0.0, 0.0, 120.0, -30.0), bow(0.0, 0.0, 120.0, 30.0)])
  marks[0].correction = :brow
  marks[1].correction = :eye
  expect shapes_of(marks).size == 2
}
