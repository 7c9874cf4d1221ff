// Giving a mark to someone, as the page shows it.
import test_tabs { BrowserTab, css, role }
import ./drawing { Drawing }
import ./figures { Figure, lines, oval }
import ./helpers { couple, draw, hold, placard, smiley, smiley_roles }
import ./page_helpers {
  chips, chosen_tab, draw_in_hall, give, held_lines, open_link_from, open_saved, people, roles_of,
  set_role,
}
import ./sample

with test_tabs

const family = css(".badge-heart[aria-checked=true]")

fn couple_with(drawn: [Figure]) -> Drawing {
  var picture = couple()
  draw(edit picture, drawn)
  picture
}

test "a placard that was taken for a person is given to hold, and one Undo takes that back" {
  tab = open_saved(couple_with(placard))
  tab.click("Face 2 is family")
  before = people(tab)
  expect before.size == 3

  tab.click(role(:tab, "Face 2"))
  give(tab, "Face 1, to hold")
  for _ in 0..2 {
    expect people(tab) == [smiley_roles, smiley_roles] and tab.count(family) == 0
    expect tab.count(css(".badge-heart")) == 2 and tab.texts(chosen_tab) == ["Face 1"]
    expect chips(tab) == "Head Eye Eye Mouth Held Held Held Held Held"
    expect held_lines(tab, 1) == couple_with(placard).marks[8..].map(it => it.stroke)
    tab.click("Undo")
    expect people(tab) == before and tab.is_checked("Face 2 is family")
    tab.click("Redo")
  }
}

// Presses Tab until the control has the focus, and then Enter.
fn reach(tab: BrowserTab, label: Str) {
  for _ in 0..40 {
    if tab.count(label) == 1 and tab.is_focused(label) { break }
    tab.press("tab")
  }

  expect tab.is_focused(label)
  tab.press("enter")
}

const hat =
  lines([(1250.0, 680.0), (1370.0, 400.0), (1630.0, 400.0), (1750.0, 680.0), (1250.0, 680.0)])

test "a hat is given to wear by the keyboard alone, and is then picked and given to hold" {
  set_time_limit(120s)
  tab = open_saved(couple())
  draw_in_hall(tab, [hat])
  expect people(tab).size == 3

  reach(tab, "Give to")
  reach(tab, "Give to Face 1, to wear")
  expect people(tab) == [smiley_roles + " extra", smiley_roles] and tab.is_focused("Give to")
  expect tab.count(css("[data-face='1'] .face > [data-role=extra]")) == 1

  reach(tab, "Mark 5: Extra, set by you")
  reach(tab, "Give to")
  expect tab.is_visible("Give the picked mark to:")
  reach(tab, "Give to Face 2, to hold")
  expect chips(tab) == "Head Eye Eye Mouth" and tab.texts(chosen_tab) == ["Face 1"]
  tab.click(role(:tab, "Face 2"))
  expect chips(tab) == "Head Eye Eye Mouth Held"
  set_role(tab, 5, "Extra")
  expect people(tab) == [smiley_roles, smiley_roles + " extra"]
}

const streak = lines([(1800.0, 810.0), (1860.0, 810.0)])

test "a streak that's been given stays through a reload or a link, and a face round it" {
  set_time_limit(120s)
  var tab = open_saved(couple_with([streak]))
  expect roles_of(tab, 1) == smiley_roles + " extra"
  tab.click(role(:tab, "Face 1"))
  tab.click("Mark 5: Extra")
  give(tab, "Face 2, to wear")
  if each(false, true) {
    tab = open_link_from(tab)
    tab.click("Draw on this one")
    tab.click("Replace")
  }

  tab.reload()
  draw_in_hall(tab, smiley(1830.0, 900.0, 120.0))
  expect people(tab) == [smiley_roles, smiley_roles + " extra", smiley_roles]
}

test "a streak that hasn't been given goes to the face that's drawn round it" {
  picture = couple_with([streak] + smiley(1830.0, 900.0, 120.0))
  expect picture.marks[8..].all(mark => mark.face == 3)
}

test "only the rest of the crowd is offered, and a banner can be given but gets nothing" {
  var picture = couple()
  hold(edit picture, 3, [oval(2250.0, 900.0, 2400.0, 900.0)])
  tab = open_saved(picture)
  tab.click(role(:tab, "Face 1"))
  tab.click("Give to")
  expect tab.texts(css(".receiver .name")) == ["Face 2"]
  expect tab.count(css(".receiver .portrait .mark")) == 4
  tab.press("escape")

  tab.click(role(:tab, "Banner 1"))
  give(tab, "Face 2, to hold")
  expect chips(tab) == "Head Eye Eye Mouth Held" and tab.count(role(:tab)) == 3
}

test "the traveler can't give, and nor can someone who's alone" {
  tab = open_saved(sample.first_drawing())
  expect tab.is_enabled("Give to")
  tab.click(role(:tab, "The traveler"))
  expect tab.is_disabled("Give to")
  for label in ["Clear the crowd", "Doodle one for me"] { tab.click(label) }
  expect tab.is_disabled("Give to")
}
