// What happens when the drawing changes in a tab that this one doesn't hear from.
import json
import test_tabs { BrowserTab, css, role }
import ./drawing { Drawing }
import ./figures { dot, lines, oval }
import ./geometry { Point }
import ./helpers { couple, couple_with_left_replaced, draw, draw_on, placard, smiley, smiley_roles }
import ./page_helpers {
  draw_in_hall, give, greeters, hall_picture, has_saved, head_at, held_lines, hold_switch, miss,
  open_hall, open_saved, pad, people, roles_of, scribble, switched_on,
}
import ./pen
import ./sample

with test_tabs

// The first drawing, with a spot on one face. Whichever face it's on, the spot has the same id.
fn with_spot(face: Int, x: F64) -> Drawing {
  var spotted = sample.first_drawing()
  spotted.apply(:draw(face, pen.stroke_through(dot(x, 1020.0)), :black))
  spotted
}

test "a tab that missed an Undo and the next stroke doesn't erase that stroke" {
  tab = open_saved(with_spot(2, 1540.0))
  tab.click("Mark 11: Extra")
  elsewhere = with_spot(4, 3120.0)
  miss(tab, elsewhere)
  tab.click("Erase mark")
  expect has_saved(tab, elsewhere)
  expect tab.is_visible("Another tab has changed this, so nothing was done.")
}

test "a blank that was begun before another tab's new face doesn't become part of it" {
  tab = open_hall()
  tab.click("Add a face")
  var elsewhere = sample.first_drawing()
  draw(edit elsewhere, smiley(2600.0, 500.0, 160.0))
  miss(tab, elsewhere)
  tab.click("Doodle one for me")
  expect roles_of(tab, 5) == smiley_roles and tab.count(greeters) == 6
}

type Deed =
  | erase_mark
  | correct_mark
  | erase_face
  | clear_crowd
  | tick_family
  | tap_heart
  | draw_in_closeup

// Each is done to face 2, or to its spot.
fn perform(tab: BrowserTab, deed: Deed) {
  match deed {
    :erase_mark => tab.click("Erase mark")
    :correct_mark => tab.click(css(".role", text: "Nose"))
    :erase_face => tab.click("Erase this face")
    :clear_crowd => tab.click("Clear the crowd")
    :tick_family => tab.click("Family")
    :tap_heart => tab.click("Face 2 is family")
    :draw_in_closeup => scribble(tab, pad, dot(1820.0, 1020.0))
  }
}

fn saved_after(deed: Deed, missed: Drawing) -> Drawing {
  tab = open_saved(with_spot(2, 1540.0))
  tab.click("Mark 11: Extra")
  miss(tab, missed)
  perform(tab, deed)
  json.try_decode<Drawing>(tab.stored(:local, "drawing") else "") else panic("It was saved.")
}

test "nothing that's done in a tab reaches someone whom it has never shown" {
  set_time_limit(120s)

  // The newcomer has face 2's number, and a mark with the spot's id.
  var missed = sample.first_drawing()
  missed.apply(:erase_face(2))
  draw_on(edit missed, 2, smiley(2600.0, 500.0, 160.0))

  missed.apply(:set_family(2, true))
  deed = each(Deed.all)
  after = saved_after(deed, missed)
  expect after.marks_of(2) == missed.marks_of(2) and after.family.has(2)
  if deed == :draw_in_closeup { expect after.marks.size == missed.marks.size + 1 }
}

test "a missed change that has nothing to do with it stops no edit" {
  set_time_limit(120s)
  var missed = with_spot(2, 1540.0)
  missed.apply(:erase_face(4))
  deed = each(Deed.all)
  var expected = saved_after(deed, with_spot(2, 1540.0))
  expected.apply(:erase_face(4))
  expect expected != missed and saved_after(deed, missed) == expected
}

test "a tab that missed a change doesn't save over it" {
  tab = open_hall()
  var elsewhere = sample.first_drawing()
  elsewhere.apply(:erase_face(1))
  miss(tab, elsewhere)
  scribble(tab, hall_picture, oval(3640.0, 1080.0, 440.0, 480.0))
  expect roles_of(tab, 1) == "" and roles_of(tab, 5) == "head"
}

test "a tab that missed a new face doesn't draw its own newcomer into that one" {
  tab = open_hall()
  var elsewhere = sample.first_drawing()
  draw(edit elsewhere, smiley(2600.0, 500.0, 160.0))
  miss(tab, elsewhere)
  scribble(tab, hall_picture, oval(3640.0, 1080.0, 440.0, 480.0))
  expect roles_of(tab, 5) == smiley_roles and roles_of(tab, 6) == "head"
}

test "a tab that missed a change can't undo it" {
  tab = open_hall()
  tab.click("Face 1 is family")
  var elsewhere = sample.first_drawing()
  elsewhere.apply(:correct(elsewhere.marks_of(2)[8].id, :extra))
  miss(tab, elsewhere)
  tab.click("Undo")
  expect tab.is_visible("Mark 9: Extra, set by you") and tab.is_disabled("Undo")
}

test "a tab that missed a new face doesn't put one from the close-up into that one" {
  tab = open_hall()
  var elsewhere = sample.first_drawing()
  draw(edit elsewhere, smiley(2600.0, 500.0, 160.0))
  miss(tab, elsewhere)
  tab.click("Add a face")
  tab.click("Doodle one for me")
  expect roles_of(tab, 5) == smiley_roles and tab.count(greeters) == 6
}

type Missed = receiver_erased | receiver_replaced | receiver_made_a_banner | giver_added_to

test "nothing is given if another tab has changed who gives or who gets" {
  tab = open_saved(couple())
  tab.click(role(:tab, "Face 1"))
  var elsewhere = couple()
  match each(Missed.all) {
    :receiver_erased => elsewhere.apply(:erase_face(2))
    :receiver_replaced => {
      elsewhere.apply(:erase_face(2))
      draw(edit elsewhere, smiley(2500.0, 600.0, 150.0))
    }
    :receiver_made_a_banner => for id in 5..=8 { elsewhere.apply(:correct(id, :held)) }
    :giver_added_to => draw(edit elsewhere, [lines([(1800.0, 810.0), (1860.0, 810.0)])])
  }

  miss(tab, elsewhere)
  give(tab, "Face 2, to wear")
  expect has_saved(tab, elsewhere)
  expect tab.is_visible("Another tab has changed this, so nothing was done.")
}

fn couple_after(change: drawing.Edit) -> Drawing {
  var picture = couple()
  picture.apply(change)
  picture
}

test "a tab that missed a change to someone doesn't move them, but can move anyone else" {
  (face, x) = each((1, 1500), (2, 1550))
  tab = switched_on("Move")
  miss(tab, couple_after(:shift(face, Point { y: 100 })))
  tab.press_in("Move", "right")
  expect head_at(tab, 1).0 == x and head_at(tab, face).1 == 1000
  expect tab.is_visible("Another tab has changed this, so nothing was done.") == (face == 1)
}

test "a stroke for someone whom another tab has moved goes with them" {
  tab = switched_on("Move")
  miss(tab, couple_after(:shift(1, Point { x: 600 })))
  scribble(tab, pad, lines([(1500.0, 890.0), (1500.0, 940.0)]))
  expect people(tab) == ["{smiley_roles} nose", smiley_roles] and tab.is_checked("Move")
}

test "a stroke for someone whom another tab has replaced is kept, as a banner" {
  tab = switched_on(hold_switch)
  miss(tab, couple_with_left_replaced())
  draw_in_hall(tab, placard[..1])
  expect people(tab) == [smiley_roles, smiley_roles] and held_lines(tab, 3).size == 1
  expect not tab.is_checked(hold_switch)
}
