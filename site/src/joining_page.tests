// A head that's drawn round unfinished people, as the page shows it.
import test_tabs { css, role }
import ./figures { oval }
import ./helpers { circle, cyclops, smiley, wide_eyed }
import ./page_helpers { chips, draw_in_hall, greeters, hall_with, people, roles_of, set_role }

with test_tabs

test "faces with one eye aren't finished, so an oval makes one person of two, until that's undone" {
  set_time_limit(120s)
  tab = hall_with(cyclops(1700.0) + cyclops(2400.0) + [oval(2050.0, 900.0, 1400.0, 800.0)])
  expect tab.count(greeters) == 1 and tab.count(css(".chip")) == 7
  expect tab.is_visible("Mark 7: Head") and tab.count(css(".chip[data-role=head]")) == 1
  tab.click("Undo")
  expect people(tab) == ["head eye mouth", "head eye mouth"]
}

test "a head joins those who haven't been moved, and leaves out the one who has" {
  set_time_limit(120s)
  tab = hall_with([1750.0, 2000.0, 2250.0].map(x => circle(x, 800.0, 110.0)))
  expect people(tab) == ["head", "head", "head"]
  tab.click(role(:tab, "Face 1"))
  tab.click("Move")
  tab.press_in("Move", "up")
  tab.click("Move")
  draw_in_hall(tab, [circle(2000.0, 900.0, 550.0)])
  expect people(tab).map(roles => roles.words().list().size) == [1, 3]
}

test "a head doesn't join someone who has a face in a loop that isn't read as their head" {
  set_time_limit(120s)
  tab = hall_with(smiley(1700.0, 900.0, 200.0) + [circle(1700.0, 610.0, 100.0)])
  set_role(tab, 5, "Head")
  expect chips(tab) == "Extra Extra Extra Extra Head"
  draw_in_hall(tab, [circle(2400.0, 900.0, 200.0), oval(2050.0, 850.0, 1600.0, 1000.0)])
  expect people(tab).size == 2 and roles_of(tab, 1) == "extra extra extra extra head"
  expect roles_of(tab, 2).words().list().size == 2
}

test "a face with large eyes is one person once its head is drawn, until that's undone" {
  set_time_limit(120s)
  tab = hall_with(wide_eyed)
  before = people(tab)
  expect before == ["head eye extra extra", "head eye"]

  draw_in_hall(tab, [circle(2000.0, 900.0, 400.0)])
  expect people(tab) == ["eye eye pupil pupil nose mouth head"]
  expect tab.count(css(".body")) == 1 and tab.count(css(".badge-heart")) == 1
  tab.click("Undo")
  expect people(tab) == before
}
