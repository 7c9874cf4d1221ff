import ./figures { Figure, arc, bow, dot, lines, oval }
import ./pen

// Draws the figures into an empty hall, and gives the face that each one ends up in.
fn faces(drawn: [Figure]) -> List<Int> {
  var picture = Drawing()
  for figure in drawn {
    placing = place_stroke(picture, hall.crowd_of(picture), pen.stroke_through(figure), :black)
    for change in placing.edits { picture.apply(change) }
  }

  picture.marks.map(mark => mark.face)
}

const head = oval(1000.0, 1000.0, 440.0, 500.0)

test "a head beside another is someone new, even if they touch" {
  expect faces([head, oval(1400.0, 1000.0, 440.0, 500.0), dot(1330.0, 950.0), dot(1080.0, 950.0)])
    == [1, 2, 2, 1]
}

test "hair, an ear, a bun and a hat stay with their head" {
  hair = lines([(1250.0, 800.0), (1300.0, 1300.0)])
  ear = oval(740.0, 1000.0, 90.0, 120.0)
  bun = oval(1150.0, 690.0, 220.0, 220.0)
  hat = lines([(780.0, 790.0), (780.0, 400.0), (1220.0, 400.0), (1220.0, 790.0), (780.0, 790.0)])
  expect faces([head, hair, ear, bun, hat]) == [1, 1, 1, 1, 1]
}

test "a neighbor's head may be drawn in two halves" {
  halves = [
    arc(1560.0, 1000.0, 440.0, 500.0, 0.25, 0.75),
    arc(1560.0, 1000.0, 440.0, 500.0, -0.25, 0.25),
  ]
  expect faces([head, halves[0], halves[1]]) == [1, 2, 2]
}

test "features may come before the head" {
  expect faces([dot(920.0, 950.0), dot(1080.0, 950.0), bow(1000.0, 1100.0, 150.0, 30.0), head])
    == [1, 1, 1, 1]
}

test "two large eyes become one face when a head goes round them" {
  eyes = [oval(1800.0, 900.0, 240.0, 240.0), oval(2200.0, 900.0, 240.0, 240.0)]
  expect faces(eyes) == [1, 2]
  expect faces([eyes[0], eyes[1], oval(2000.0, 1000.0, 900.0, 900.0)]) == [1, 1, 1]
}

test "a loop round two finished faces doesn't make them one" {
  couple = [1000.0, 1600.0].flat_map(x => {
    [
      oval(x, 1000.0, 440.0, 500.0),
      dot(x - 80.0, 950.0),
      dot(x + 80.0, 950.0),
      bow(x, 1100.0, 150.0, 0.0),
    ]
  })

  expect faces(couple + [oval(1300.0, 1000.0, 1400.0, 900.0)])[..8] == [1, 1, 1, 1, 2, 2, 2, 2]
}
