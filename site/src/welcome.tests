// What happens when the drawing changes in a tab that this one doesn't hear from.
import json
import test_tabs { BrowserTab, css }
import ./figures { dot }
import ./helpers { draw, draw_on, smiley, smiley_roles }
import ./page_helpers { greeters, has_saved, miss, open_hall, open_saved, pad, roles_of, scribble }
import ./pen

with test_tabs

// The first drawing, with a spot on one face. Whichever face it's on, the spot has the same id.
fn with_spot(face: Int, x: F64) -> Drawing {
  var spotted = sample.first_drawing()
  spotted.apply(:draw(face, pen.stroke_through(dot(x, 1020.0)), :black))
  spotted
}

test "a tab that missed an Undo and the next stroke doesn't erase that stroke" {
  tab = open_saved(with_spot(2, 1540.0))
  tab.click("Mark 11: Extra")
  elsewhere = with_spot(4, 3120.0)
  miss(tab, elsewhere)
  tab.click("Erase mark")
  expect has_saved(tab, elsewhere)
  expect tab.is_visible("Another tab has changed this, so nothing was done.")
}

test "a blank that was begun before another tab's new face doesn't become part of it" {
  tab = open_hall()
  tab.click("Add a face")
  var elsewhere = sample.first_drawing()
  draw(edit elsewhere, smiley(2600.0, 500.0, 160.0))
  miss(tab, elsewhere)
  tab.click("Doodle one for me")
  expect roles_of(tab, 5) == smiley_roles and tab.count(greeters) == 6
}

type Deed =
  | erase_mark
  | correct_mark
  | erase_face
  | clear_crowd
  | tick_family
  | tap_heart
  | draw_in_closeup

// Each is done to face 2, or to its spot.
fn perform(tab: BrowserTab, deed: Deed) {
  match deed {
    :erase_mark => tab.click("Erase mark")
    :correct_mark => tab.click(css(".role", text: "Nose"))
    :erase_face => tab.click("Erase this face")
    :clear_crowd => tab.click("Clear the crowd")
    :tick_family => tab.click("Family")
    :tap_heart => tab.click("Face 2 is family")
    :draw_in_closeup => scribble(tab, pad, dot(1820.0, 1020.0))
  }
}

fn saved_after(deed: Deed, missed: Drawing) -> Drawing {
  tab = open_saved(with_spot(2, 1540.0))
  tab.click("Mark 11: Extra")
  miss(tab, missed)
  perform(tab, deed)
  json.try_decode<Drawing>(tab.stored(:local, "drawing") else "") else panic("It was saved.")
}

test "nothing that's done in a tab reaches someone whom it has never shown" {
  set_time_limit(120s)

  // The newcomer has face 2's number, and a mark with the spot's id.
  var missed = sample.first_drawing()
  missed.apply(:erase_face(2))
  draw_on(edit missed, 2, smiley(2600.0, 500.0, 160.0))

  missed.apply(:set_family(2, true))
  deed = each(Deed.all)
  after = saved_after(deed, missed)
  expect after.marks_of(2) == missed.marks_of(2) and after.family.has(2)
  if deed == :draw_in_closeup { expect after.marks.size == missed.marks.size + 1 }
}

test "a missed change that has nothing to do with it stops no edit" {
  set_time_limit(120s)
  var missed = with_spot(2, 1540.0)
  missed.apply(:erase_face(4))
  deed = each(Deed.all)
  var expected = saved_after(deed, with_spot(2, 1540.0))
  expected.apply(:erase_face(4))
  expect expected != missed and saved_after(deed, missed) == expected
}
