// No claim says what a view draws, so these read the drawing back from the page.
import test_tabs { BrowserTab, css, wait }
import ./drawing { Drawing, Role, traveler }
import ./helpers { long_scribble }
import ./page_helpers { expect_as_drawn, open_saved }
import ./sample

with test_tabs

fn expect_each_mark_once(picture: Drawing) {
  tab = open_saved(picture)
  tab.click("Hold still")
  wait(1s)
  expect tab.count(css("#hall .mark")) == picture.marks.size
  for face in Set.of(picture.marks.map(mark => mark.face)) {
    holder = if face == traveler { ".traveler" } else { "[data-face='{face}']" }
    expect_as_drawn(tab, holder, picture.marks.filter(mark => mark.face == face))
  }
}

type Scribbles = List<(u8, Ink, Role?, i8, i8, List<(i8, i8)>)> where it.size <= 10

test "the hall shows each mark of any drawing once, in its own face" (scribbles: Scribbles) {
  set_time_limit(120s)
  var picture = Drawing()
  for (face, ink, role, x, y, more) in scribbles {
    stroke = ([(x, y)] + more).map(((across, down)) => {
      Point { x: 2000 + 9 * Int(across), y: 800 + 5 * Int(down) }
    })

    picture.apply(:draw(face % 4, stroke, ink))
    picture.apply(:correct(picture.next_id - 1, role))
  }

  expect_each_mark_once(picture)
}

test "a long scribble, a stroke that's drawn twice and a lone point are all shown" {
  var picture = sample.first_drawing()
  picture.apply(:draw(2, long_scribble(1680, 3000), :red))
  picture.apply(:draw(traveler, long_scribble(2000, 400), :blue))
  picture.apply(:draw(1, picture.marks_of(1)[1].stroke, :black))
  picture.apply(:draw(7, [Point { x: 3900, y: 100 }], :green))
  expect_each_mark_once(picture)
}

test "a crowd of forty is shown whole, and so is a face of 150 marks" {
  var picture = Drawing()
  for face in 1..=40 {
    picture.apply(:draw(face, long_scribble(700 + 80 * face, 3), :black))
  }

  for i in 0..149 { picture.apply(:draw(1, long_scribble(700 + i, 2), :brown)) }
  expect_each_mark_once(picture)
}

test "the close-up, its list of marks and the portrait each show every mark of a face" {
  var picture = sample.first_drawing()
  picture.apply(:draw(2, long_scribble(1680, 3000), :red))
  marks = picture.marks.filter(mark => mark.face == 2)
  tab = open_saved(picture)
  expect_as_drawn(tab, "#pad", marks)
  expect_as_drawn(tab, "[role=tab][aria-selected=true]", marks)
  expect tab.count(css(".chip")) == marks.size
}
