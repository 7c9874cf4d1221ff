import ./geometry { Point }

fn crowd_at(places: [Int]) -> List<Person> {
  var picture = Drawing()
  for x in places {
    picture.apply(:draw(picture.unused_face(), [Point { x, y: 900 }], :black))
  }

  crowd_of(picture)
}

test "hearts stay on the barrier, and step aside for each other" {
  expect heart_places(crowd_at([3990, 2000, 710, 2000, 3900])) == [830, 2000, 2240, 3630, 3870]
  expect heart_places([]) == []
}
