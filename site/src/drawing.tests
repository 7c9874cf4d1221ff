import json

fn dot(x: Int) -> Stroke { [Point { x, y: 0 }] }

// Face 1 has marks 1 and 2, and face 2 has mark 3.
fn two_faces() -> Drawing {
  var drawing = Drawing()
  for face in [1, 1, 2] { drawing.apply(:draw(face, dot(drawing.next_id), :black)) }
  drawing
}

test "a correction outlasts changes to everything round it" {
  var drawing = two_faces()
  drawing.apply(:correct(2, :brow))
  drawing.apply(:draw(1, dot(9), :red))
  drawing.apply(:correct(4, :mouth))
  drawing.apply(:erase(1))
  drawing.apply(:merge(1, 2))
  expect drawing.marks.map(mark => (mark.id, mark.face)) == [(2, 2), (3, 2), (4, 2)]
  expect drawing.marks.map(mark => mark.correction) == [some(Role.brow), none, some(Role.mouth)]
}

test "erasing takes just that mark, or just that face and its heart" {
  var drawing = two_faces()
  for face in [1, 2] { drawing.apply(:set_family(face, true)) }
  drawing.apply(:erase(1))
  expect drawing.marks.map(mark => mark.id) == [2, 3] and drawing.family == [1, 2]
  drawing.apply(:erase_face(2))
  expect drawing.marks.map(mark => mark.id) == [2] and drawing.family == [1]
}

test "a new face doesn't inherit the family mark of one that was erased" {
  var drawing = two_faces()
  drawing.apply(:set_family(2, true))
  drawing.apply(:erase(3))
  drawing.apply(:draw(drawing.unused_face(), dot(5), :black))
  expect drawing.marks_of(2).size == 1 and drawing.family.is_empty()
}

test "a face that's merged into another is still family" {
  var drawing = two_faces()
  drawing.apply(:set_family(1, true))
  drawing.apply(:merge(1, 2))
  expect drawing.family == [2]
}

test "a mark that's handed over takes its ink and its correction, but not the heart" {
  var drawing = two_faces()
  drawing.apply(:draw(1, dot(9), :red))
  drawing.apply(:correct(4, :eye))
  drawing.apply(:set_family(1, true))
  drawing.apply(:hand_over(4, 3))
  expect drawing.marks_of(3)
    == [Mark { id: 4, face: 3, stroke: dot(9), ink: :red, correction: :eye }]
  expect drawing.marks_of(1).size == 2 and drawing.family == [1]
}

test "a drawing reads back as it was saved" {
  var drawing = two_faces()
  drawing.apply(:correct(3, :eye))
  drawing.apply(:set_family(1, true))
  expect json.try_decode<Drawing>(json.encode(drawing)) == drawing
}

test "saved text with an empty stroke or a repeated id is refused" {
  mark = `{"id":1,"face":1,"stroke":[{"x":1,"y":1}]}`
  expect json.try_decode<Drawing>("\{\"marks\":[{mark}],\"next_id\":2}") is not none
  expect json.try_decode<Drawing>("\{\"marks\":[{mark},{mark}],\"next_id\":2}") is none
  expect json.try_decode<Mark>(`{"id":1,"face":1,"stroke":[]}`) is none
}
