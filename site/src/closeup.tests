import test_tabs { css, role, wait }
import ./drawing { Drawing }
import ./figures { dot }
import ./geometry { Area }
import ./helpers { draw, smiley }
import ./link { Gift }
import ./page_helpers {
  chosen_tab, greeters, hall_picture, hear, line, open_hall, pad, roles_of, scribble, scribble_face,
}
import ./sample

with test_tabs

test "a face that's drawn in the close-up takes the free place in the row" {
  tab = open_hall()
  tab.click("Add a face")
  expect tab.texts(chosen_tab) == ["New face"] and tab.count(css("#pad .invitation")) == 1
  shown = tab.attribute(pad, "viewBox")
  scribble_face(tab, pad, 3640.0, 1080.0)
  expect tab.attribute(pad, "viewBox") == shown
  expect tab.texts(chosen_tab) == ["Face 5"]
  expect roles_of(tab, 5) == "head eye eye mouth"
  expect Area.around(line(tab, "[data-face='5'] [data-role=head]")).center().x.is_near(3640.0, 6.0)
}

test "the page doodles faces until the row is full" {
  tab = open_hall()
  tab.click("Clear the crowd")
  for _ in 0..8 {
    tab.click("Add a face")
    tab.click("Doodle one for me")
  }

  expect tab.count(css(".greeter:has([data-role=eye]):has([data-role=mouth])")) == 8
  expect tab.is_disabled("Add a face")
  tab.click("Undo")
  expect tab.count(greeters) == 7 and tab.is_enabled("Add a face")
}

test "the keyboard can find out that the row is full" {
  tab = open_hall()
  for _ in 0..4 {
    tab.click("Add a face")
    tab.click("Doodle one for me")
  }

  tab.press_in(chosen_tab, "tab")
  wait(1s)
  expect tab.is_focused("Add a face") and tab.is_visible("The row is full")
  tab.press("enter")
  expect tab.count(role(:tab)) == 9
}

test "a tap on a face chooses it, and a second tap draws on it" {
  tab = open_hall()
  marks = css("[data-face='1'] .mark")
  scribble(tab, hall_picture, dot(900.0, 1130.0))
  expect tab.texts(chosen_tab) == ["Face 1"] and tab.count(marks) == 8
  scribble(tab, hall_picture, dot(900.0, 1130.0))
  expect tab.count(marks) == 9
}

test "the traveler can be drawn again" {
  tab = open_hall()
  tab.click(role(:tab, "The traveler"))
  tab.click("Erase this face")
  expect tab.count(css(".traveler .mark")) == 0
  scribble_face(tab, pad, 2000.0, 1000.0)
  expect tab.count(css(".traveler .mark")) == 4 and tab.count(greeters) == 4
}

test "an expression can be tried out, and As drawn puts every point back" {
  tab = open_hall()
  mouth = "#pad .mark[data-role=mouth]"
  drawn = sample.first_drawing().marks_of(2)[8].stroke
  for expression in ["Worry", "Delight"] {
    tab.click(expression)
    wait(1s)
    expect line(tab, mouth) != drawn
  }

  tab.click("As drawn")
  wait(1s)
  expect line(tab, mouth) == drawn
}

test "the close-up finds a face that Undo has brought back somewhere else" {
  tab = open_hall()
  tab.click("Clear the crowd")
  scribble(tab, hall_picture, dot(3500.0, 800.0))
  tab.click("Undo")
  tab.click("Undo")
  left = (tab.attribute(pad, "viewBox") else "").cut(' ').0.to_float() else panic("no number")
  expect tab.texts(chosen_tab) == ["Face 1"] and left.is_near(620.0, 30.0)
}

test "drawing in the close-up uses the chosen ink, and puts the face back at rest" {
  tab = open_hall()
  tab.click("Delight")
  tab.click("Green ink")
  scribble(tab, pad, dot(1540.0, 1020.0))
  expect tab.texts(css(".rehearsals [aria-pressed=true]")) == ["As drawn"]
  expect tab.attribute(css("[data-face='2'] .mark:last-of-type"), "stroke") == "#1f7d5c"
}

test "a long scribble in the close-up is kept whole, just as it looked under the pen" {
  set_time_limit(120s)
  tab = open_hall()
  tab.point_at(pad, 1450.0, 620.0)
  tab.pointer_down()
  for i in 1..=30 {
    tab.point_at(pad, 1450.0 + F64(i % 2) * 460.0, 620.0 + F64(3 * i))
  }

  wet = line(tab, ".wet")
  tab.pointer_up()
  expect wet.size > 500 and line(tab, "#pad .mark:last-of-type") == wet
}

// A gift whose only person is family, and has this number.
fn gift_of(face: Int) -> Text {
  var picture = Drawing()
  draw(edit picture, smiley(2000.0, 800.0, 240.0))
  picture.apply(:merge(1, face))
  picture.apply(:set_family(face, true))
  "/#{link.write(Gift { name: "", picture }) else panic("It's small.")}"
}

test "after a gift, the close-up opens on one's own family" {
  tab = open_hall(gift_of(each(1, 9)))
  tab.click("Go to my own")
  expect tab.texts(chosen_tab) == ["Face 2"]
}

type WayToBlank =
  | add_a_face
  | erase_it
  | undo_it
  | erase_it_elsewhere
  | erase_it_elsewhere_after_choosing

test "however the close-up comes to be blank, the next face there lands on nobody" {
  tab = open_hall()
  way = each(WayToBlank.all)
  if way == :erase_it_elsewhere_after_choosing { tab.click(role(:tab, "Face 1")) }
  match way {
    :add_a_face => tab.click("Add a face")
    :erase_it => tab.click("Erase this face")
    :undo_it => for label in ["Add a face", "Doodle one for me", "Undo"] { tab.click(label) }
    :erase_it_elsewhere | :erase_it_elsewhere_after_choosing => {
      var elsewhere = sample.first_drawing()
      elsewhere.apply(:erase_face(if way == :erase_it_elsewhere { 2 } else { 1 }))
      hear(tab, elsewhere)
    }
  }

  tab.click("Doodle one for me")
  heads = List.filled_by(tab.count(greeters), i => {
    Area.around(line(tab, "[data-face='{i + 1}'] [data-role=head]"))
  })

  expect heads.size >= 4 and heads.all(head => heads.count(other => other.overlaps(head)) == 1)
}
