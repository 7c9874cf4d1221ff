// Loops round people, as the page shows them.
import test_tabs { css }
import ./drawing { Drawing }
import ./figures { bow, dot, lines, oval }
import ./helpers { draw, heart, smiley, smiley_roles }
import ./page_helpers { chips, chosen_tab, draw_in_hall, hall_with, open_saved, people }

with test_tabs

const left = smiley(1700.0, 900.0, 200.0)
const right = smiley(2400.0, 900.0, 200.0)
const ring = oval(2050.0, 900.0, 1400.0, 800.0)

test "brows that are drawn on a couple in an oval or a heart are theirs" {
  set_time_limit(120s)
  (places, garland) =
    each(([1700.0, 2400.0], ring), ([1800.0, 2300.0], heart(2050.0, 950.0, 1400.0, 1100.0)))
  faces = places.flat_map(x => smiley(x, 900.0, 200.0))
  brows = places.flat_map(x => [x - 70.0, x + 70.0].map(middle => bow(middle, 800.0, 70.0, 0.0)))
  expect people(hall_with(faces + [garland] + brows))
    == [smiley_roles + " brow brow", smiley_roles + " brow brow", "head"]
}

test "a first tap on one of a couple in an oval only chooses them" {
  set_time_limit(120s)
  tab = hall_with(left + right + [ring])
  draw_in_hall(tab, [dot(1830.0, 930.0)])
  expect tab.texts(chosen_tab) == ["Face 1"]
  expect chips(tab) == "Head Eye Eye Mouth" and people(tab) == [smiley_roles, smiley_roles, "head"]
}

test "an oval round two faces with no outlines leaves them two, and they can still be drawn on" {
  set_time_limit(120s)
  tab = hall_with(left[1..] + right[1..])
  tab.click("Face 2 is family")
  draw_in_hall(tab, [ring])
  expect people(tab) == ["eye eye mouth", "eye eye mouth", "head"]

  // The oval stands between them.
  expect [1, 2, 3].map(it => tab.is_checked("Face {it} is family")) == [false, false, true]
  draw_in_hall(tab, [1700.0, 2400.0].map(x => lines([(x, 890.0), (x, 940.0)])))
  expect people(tab) == ["eye eye mouth nose", "eye eye mouth nose", "head"]
}

test "an oval round a couple isn't the head of the one who has no outline" {
  set_time_limit(120s)
  tab = hall_with(left + right[1..] + [oval(2050.0, 900.0, 1600.0, 1000.0)])
  expect people(tab) == [smiley_roles, "eye eye mouth", "head"]
}

test "a loop round a couple doesn't hide them behind its paper" {
  var picture = Drawing()
  draw(edit picture, smiley(1700.0, 800.0, 240.0) + smiley(2300.0, 800.0, 240.0))
  draw(edit picture, [oval(2000.0, 850.0, 1900.0, 1400.0)])
  tab = open_saved(picture)
  expect tab.count(css("[data-face='3'] polygon.paper")) == 1
  expect tab.count(css("[data-face='3'] ~ .greeter")) == 2
}
