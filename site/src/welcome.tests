// What happens when the drawing changes in a tab that this one doesn't hear from.
import json
import test_tabs { css }
import ./figures { dot }
import ./helpers { draw, plain_face }
import ./page_helpers { open_hall, open_saved, roles_of }
import ./pen

with test_tabs

// The first drawing, with a spot on one face. Whichever face it's on, the spot has the same id.
fn with_spot(face: Int, x: F64) -> Drawing {
  var spotted = sample.first_drawing()
  spotted.apply(:draw(face, pen.stroke_through(dot(x, 1020.0)), :black))
  spotted
}

test "a tab that missed an Undo and the next stroke doesn't erase that stroke" {
  tab = open_saved(with_spot(2, 1540.0))
  tab.click("Mark 11: Extra")
  elsewhere = json.encode(with_spot(4, 3120.0))
  tab.store(:local, "drawing", elsewhere, is_heard: false)
  tab.click("Erase mark")
  expect tab.stored(:local, "drawing") == elsewhere
}

test "a blank that was begun before another tab's new face doesn't become part of it" {
  tab = open_hall()
  tab.click("Add a face")
  var elsewhere = sample.first_drawing()
  draw(edit elsewhere, plain_face(2600.0, 500.0, 160.0))
  tab.store(:local, "drawing", json.encode(elsewhere), is_heard: false)
  tab.click("Doodle one for me")
  expect roles_of(tab, 5) == "head eye eye mouth" and tab.count(css(".greeter")) == 6
}
