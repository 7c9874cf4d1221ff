// No claim says what a view draws, so these read the drawing back from the page.
import test_tabs { BrowserTab, becomes_true, css, wait }
import ./drawing { Drawing, Role, traveler }
import ./geometry { Vector }
import ./helpers { long_scribble }
import ./page_helpers { expect_as_drawn, held_lines, line, open_hall, open_saved }
import ./pose { rest }
import ./sample

with test_tabs

fn expect_each_mark_once(picture: Drawing) {
  tab = open_saved(picture)
  tab.click("Hold still")
  wait(1s)
  expect tab.count(css("#hall .mark")) == picture.marks.size
  for face in Set.of(picture.marks.map(mark => mark.face)) {
    own = picture.marks.filter(mark => mark.face == face)
    if face == traveler {
      expect_as_drawn(tab, ".traveler", own)
      continue
    }

    expect_as_drawn(tab, "[data-face='{face}']", own.filter(mark => mark.correction != :held))
    expect tab.count(css("[data-holder='{face}']:not([transform='translate(0 0) rotate(0 0 0)'])"))
      == 0
    expect held_lines(tab, face) == own.filter(it => it.correction == :held).map(it => it.stroke)
  }
}

type Scribbles = List<(u8, Ink, Role?, i8, i8, List<(i8, i8)>)> where it.size <= 10

test "the hall shows each mark of any drawing once, in its own face" (scribbles: Scribbles) {
  set_time_limit(120s)
  var picture = Drawing()
  for (face, ink, role, x, y, more) in scribbles {
    stroke = ([(x, y)] + more).map(((across, down)) => {
      Point { x: 2000 + 9 * Int(across), y: 800 + 5 * Int(down) }
    })

    picture.apply(:draw(face % 4, stroke, ink))
    picture.apply(:correct(picture.next_id - 1, role))
  }

  expect_each_mark_once(picture)
}

test "a long scribble, a stroke that's drawn twice and a lone point are all shown" {
  var picture = sample.first_drawing()
  picture.apply(:draw(2, long_scribble(1680, 3000), :red))
  picture.apply(:draw(traveler, long_scribble(2000, 400), :blue))
  picture.apply(:draw(1, picture.marks_of(1)[1].stroke, :black))
  picture.apply(:draw(7, [Point { x: 3900, y: 100 }], :green))
  expect_each_mark_once(picture)
}

test "a crowd of forty is shown whole, and so is a face of 150 marks" {
  var picture = Drawing()
  for face in 1..=40 {
    picture.apply(:draw(face, long_scribble(700 + 80 * face, 3), :black))
  }

  for i in 0..149 { picture.apply(:draw(1, long_scribble(700 + i, 2), :brown)) }
  expect_each_mark_once(picture)
}

test "the close-up, its list of marks and the portrait each show every mark of a face" {
  var picture = sample.first_drawing()
  picture.apply(:draw(2, long_scribble(1680, 3000), :red))
  marks = picture.marks.filter(mark => mark.face == 2)
  tab = open_saved(picture)
  expect_as_drawn(tab, "#pad", marks)
  expect_as_drawn(tab, "[role=tab][aria-selected=true]", marks)
  expect tab.count(css(".chip")) == marks.size
}

test "the traveler's face is scaled as a whole, and isn't stretched" {
  var picture = Drawing()
  picture.apply(:draw(traveler, [Point { x: 1800, y: 500 }, Point { x: 2200, y: 1260 }], :black))
  picture.apply(:correct(1, :head))
  expect open_saved(picture).attribute(css(".traveler g:has(> .face)"), "transform")
    == "translate(0 -470) scale(0.5) translate(-2000 -1260)"
}

test "a dot is filled with its ink, and no other mark is filled at rest" {
  tab = open_hall()
  expect tab.count(css("#pad .mark[data-role=pupil][fill='#27233a'][fill-opacity='1']")) == 2
  expect tab.count(css("#pad .mark[fill-opacity='0']")) == 8
}

test "the page shows every mark in each expression that's tried, with its stripe under it" {
  (label, wanted) = each(
    ("Blink", Pose { blink: full }),
    ("Blink", rest),
    ("Glance", Pose { look_x: -full, search: 500 }),
    ("Glance", Pose { look_x: full, search: 500 }),
    ("Worry", Pose { worry: full }),
    ("Delight", Pose { delight: full }),
  )

  face = Puppet.of(sample.first_drawing().marks_of(2)) else panic("It has marks.")
  posed = face.parts.map(part => part.posed(wanted))
  tab = open_hall()
  tab.click(label)
  wait(1s)
  expect becomes_true(3s, () => lines_in_pad(tab, "mark") == posed)
  expect lines_in_pad(tab, "highlight") == posed
}

fn lines_in_pad(tab: BrowserTab, kind: Str) -> List<List<Point>> {
  List.filled_by(
    tab.count(css("#pad .{kind}")),
    i => line(tab, "#pad :nth-child({i + 1} of .{kind})"),
  )
}

test "a head is shifted and then turned about its chin, and a child's is shifted less" {
  (width, shift) = each((600.0, "-26 -35"), (400.0, "-26 -35"), (200.0, "-13 -17"))
  head = Area.centered(Vector { x: 200.0, y: 125.0 }, width, 250.0)
  expect head_transform(head, Pose { look_x: -full, lift: 500, tilt: 500 })
    == "translate({shift}) rotate(4.5 200 250)"
}
