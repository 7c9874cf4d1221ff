import ./figures { arc, dot, lines, oval }
import ./helpers { circle, faces, smiley }

const head = oval(1000.0, 1000.0, 440.0, 500.0)

test "a head beside another is someone new, even if they touch" {
  expect faces([head, oval(1400.0, 1000.0, 440.0, 500.0), dot(1330.0, 950.0), dot(1080.0, 950.0)])
    == [1, 2, 2, 1]
}

test "hair, an ear, a bun and a hat stay with their head" {
  hair = lines([(1250.0, 800.0), (1300.0, 1300.0)])
  ear = oval(740.0, 1000.0, 90.0, 120.0)
  bun = oval(1150.0, 690.0, 220.0, 220.0)
  hat = lines([(780.0, 790.0), (780.0, 400.0), (1220.0, 400.0), (1220.0, 790.0), (780.0, 790.0)])
  expect faces([head, hair, ear, bun, hat]) == [1, 1, 1, 1, 1]
}

test "a neighbor's head may be drawn in two halves" {
  halves = [
    arc(1560.0, 1000.0, 440.0, 500.0, 0.25, 0.75),
    arc(1560.0, 1000.0, 440.0, 500.0, -0.25, 0.25),
  ]
  expect faces([head, halves[0], halves[1]]) == [1, 2, 2]
}

test "a mark in the corner of a square head is that head's, though a neighbor's middle is nearer" {
  box = lines([(800.0, 800.0), (1200.0, 800.0), (1200.0, 1200.0), (800.0, 1200.0), (800.0, 800.0)])
  expect faces([box, circle(1480.0, 1180.0, 270.0), dot(1180.0, 1180.0)]) == [1, 2, 1]
}

test "marks in a loop between two people stay with the loop" {
  couple = [circle(1000.0, 1000.0, 240.0), circle(1700.0, 1000.0, 240.0)]
  expect faces(couple + smiley(1340.0, 1000.0, 90.0)[..3]) == [1, 2, 1, 1, 1]
}
