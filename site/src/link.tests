import ./helpers
import ./sample

// A link numbers the marks afresh, and keeps everything else.
fn without_ids(picture: Drawing) -> List<drawing.Mark> {
  picture.marks.map(mark => drawing.Mark { ..mark, id: 0 })
}

test "a link gives back every point, ink, correction and heart" (
  name: Text,
  drawn: List<(u8, i8, i8, Ink, Role?)>,
) {
  var picture = sample.first_drawing()
  picture.apply(:erase(3))
  for (face, x, y, ink, role) in drawn {
    picture.apply(:draw(face, [Point { x: Int(x) * 150, y }, Point { x, y: Int(y) * -150 }], ink))
    picture.apply(:correct(picture.next_id - 1, role))
  }

  opened = read(write(Gift { name, picture }) else panic("It's small.")) else panic("It's whole.")
  expect opened.name == name and opened.picture.family == [2, 3]
  expect without_ids(opened.picture) == without_ids(picture)
}

test "a link that's cut short is refused" (kept: u16) {
  text = write(Gift { name: "Jo", picture: sample.first_drawing() }) else panic("It's small.")
  expect text.size < 8000
  expect read(text[..kept % (text.size - 1)]) is none
}

test "a link with a point off the paper, or half a point, is refused" {
  off_paper = steps_of([Point { x: 15_000 }, Point { x: 30_000 }])
  steps: List<u8> = each([], [5], [5, 5, 5], off_paper)
  mark = PackedMark { face: 1, ink: "black", correction: "", steps }
  expect read(codec.base64_url(bytes.encode(Packed { name: "", marks: [mark], family: [] })))
    is none
}

test "a link holds a thousand marks, and no more" {
  var picture = Drawing()
  for _ in 0..1000 { picture.apply(:draw(1, [Point {}], :black)) }
  expect read(write(Gift { name: "", picture }) else "") is not none
  picture.apply(:draw(1, [Point {}], :black))
  expect write(Gift { name: "", picture }) is none
}

test "a link gives back strokes of any length, from anywhere on the paper" (
  drawn: List<(FaceNumber, Stroke, Ink, Role?, Bool)>,
) {
  corners = [Point { x: -20_000, y: 20_000 }, Point { x: 20_000, y: -20_000 }]
  var picture = Drawing()
  picture.apply(:draw(1, helpers.long_scribble(2000, 3000) + corners, :black))
  for (face, stroke, ink, role, is_family) in drawn {
    picture.apply(:draw(face, stroke, ink))
    picture.apply(:correct(picture.next_id - 1, role))
    picture.apply(:set_family(face, is_family))
  }

  gift = Gift { name: "Jo", picture }
  expect read(write(gift) else panic("It's small.")) == gift
}

test "a link that someone has packed with more than a thousand marks or hearts is refused" {
  mark = PackedMark { face: 1, ink: "black", correction: "", steps: [0, 0] }
  (marks, hearts, is_read) = each((1000, 1000, true), (1001, 0, false), (1, 1001, false))
  packed = Packed { name: "", marks: List.filled(marks, mark), family: List.filled(hearts, 1) }
  expect (read(codec.base64_url(bytes.encode(packed))) is not none) == is_read
}

// Links that have been sent can't be changed, so this text mustn't be either.
const sent = "g98wNFZf4URab8OrQQKoBEYvVT63ZgGdRWJsYWNrRGhlYWQARdAPAHZ7RWJyb3duQ2V5ZQBH0A-sAn"
  + "XPfUNyZWRFcHVwaWwAR9AP2AR0o3tGb3JhbmdlRGJyb3cBR9APhAdz93hFZ3JlZW5Ebm9zZQFH0A-w"
  + "CXLLdkRibHVlRW1vdXRoAUfQD9wLcZ90RWJsYWNrRWV4dHJhAkfQD4gOcPNxRWJsYWNrQAJCBwg"

test "a link that has already been sent still opens, with every role and ink" {
  roles: List<Role> = [:head, :eye, :pupil, :brow, :nose, :mouth, :extra]
  inks: List<Ink> = [:black, :brown, :red, :orange, :green, :blue, :black]
  var picture = Drawing()
  for i, role in roles {
    picture.apply(
      :draw(i / 3, [Point { x: 2000, y: 300 * i }, Point { x: 1990 - i, y: -5 }], inks[i])
    )
    picture.apply(:correct(i + 1, role))
  }

  picture.apply(:draw(2, [Point { x: 7, y: 8 }], :black))
  picture.apply(:set_family(2, true))
  expect read(sent) == Gift { name: "Zoë", picture }
}
