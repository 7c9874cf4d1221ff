import ./sample

// A link numbers the marks afresh, and keeps everything else.
fn without_ids(picture: Drawing) -> List<drawing.Mark> {
  picture.marks.map(mark => drawing.Mark { ..mark, id: 0 })
}

test "a link gives back every point, ink, correction and heart" (
  name: Text,
  drawn: List<(u8, i8, i8, Ink, Role?)>,
) {
  var picture = sample.first_drawing()
  picture.apply(:erase(3))
  for (face, x, y, ink, role) in drawn {
    picture.apply(:draw(face, [Point { x: Int(x) * 150, y }, Point { x, y: Int(y) * -150 }], ink))
    picture.apply(:correct(picture.next_id - 1, role))
  }

  opened = read(write(Gift { name, picture }) else panic("It's small.")) else panic("It's whole.")
  expect opened.name == name and opened.picture.family == [2, 3]
  expect without_ids(opened.picture) == without_ids(picture)
}

test "a link that's cut short is refused" (kept: u16) {
  text = write(Gift { name: "Jo", picture: sample.first_drawing() }) else panic("It's small.")
  expect text.size < 8000
  expect read(text[..kept % (text.size - 1)]) is none
}

test "a link with a point off the paper, or half a point, is refused" {
  off_paper = steps_of([Point { x: 15_000 }, Point { x: 30_000 }])
  steps: List<u8> = each([], [5], [5, 5, 5], off_paper)
  mark = PackedMark { face: 1, ink: "black", correction: "", steps }
  expect read(codec.base64_url(bytes.encode(Packed { name: "", marks: [mark], family: [] })))
    is none
}

test "a link holds a thousand marks, and no more" {
  var picture = Drawing()
  for _ in 0..1000 { picture.apply(:draw(1, [Point {}], :black)) }
  expect read(write(Gift { name: "", picture }) else "") is not none
  picture.apply(:draw(1, [Point {}], :black))
  expect write(Gift { name: "", picture }) is none
}
