// Faces that are drawn close together, as the page shows them.
import test_tabs { BrowserTab, css, wait }
import ./figures { dot }
import ./geometry { Point }
import ./helpers { circle, smiley, smiley_roles }
import ./page_helpers {
  draw_in_hall, hall_with, lead_to, line, mark_at, open_link_from, pad, people, scribble, smile_of,
}

with test_tabs

const parent = smiley(2000.0, 800.0, 240.0)
const child = smiley(2390.0, 800.0, 90.0)

fn lines_of(tab: BrowserTab, face: Int) -> List<List<Point>> {
  List.filled_by(tab.count(css("[data-face='{face}'] .mark")), i => line(tab, mark_at(face, i + 1)))
}

test "a child beside a parent is a person, with a heart of their own" {
  set_time_limit(120s)
  tab = hall_with(parent + child)
  expect people(tab) == [smiley_roles, smiley_roles]
  expect tab.count(css(".badge-heart")) == 2
}

test "a baby at the shoulder starts as a stranger, and the parent is still family" {
  set_time_limit(120s)
  tab = hall_with(parent)
  tab.click("Face 1 is family")
  draw_in_hall(tab, smiley(2300.0, 1100.0, 120.0))
  expect people(tab) == [smiley_roles, smiley_roles]

  // Their smiles were drawn 48 and 24 deep, and fill with color as they open.
  lead_to(tab, 3680.0)
  mouths = [1, 2].map(face => css("[data-face='{face}'] [data-role=mouth]"))
  expect mouths.filter_map(it => tab.attribute(it, "fill-opacity")) == ["1", "0"]
  expect smile_of(tab, 1) > 60 and smile_of(tab, 2) <= 26
  tab.click("Face 2 is family")
  wait(2s)
  expect mouths.filter_map(it => tab.attribute(it, "fill-opacity")) == ["1", "1"]
  expect smile_of(tab, 1) > 60 and smile_of(tab, 2) > 30
}

test "a child in front is a person, whichever face is begun first" {
  set_time_limit(120s)
  front = smiley(2000.0, 1200.0, 180.0)
  circles_first = [parent[0], front[0]] + parent[1..] + front[1..]
  tab = hall_with(each(parent + front, front + parent, circles_first))
  expect people(tab) == [smiley_roles, smiley_roles]
}

test "one Undo takes back the stroke that made a person, and Redo, a reload and a link keep them" {
  set_time_limit(120s)
  tab = hall_with(parent + child[..3])
  tab.click("Hold still")
  wait(2s)
  (before, drawn) = (people(tab), lines_of(tab, 1))
  expect drawn.size == 7

  draw_in_hall(tab, child[3..])
  after = lines_of(tab, 1) + lines_of(tab, 2)
  expect after.size == 8 and after[..7] == drawn
  tab.click("Undo")
  expect people(tab) == before and lines_of(tab, 1) == drawn
  tab.click("Redo")
  expect people(tab) == [smiley_roles, smiley_roles]
  tab.reload()
  expect people(tab) == [smiley_roles, smiley_roles]

  gift = open_link_from(tab)
  gift.click("Hold still")
  wait(2s)
  expect gift.is_visible("Go to my own") and people(gift) == [smiley_roles, smiley_roles]
  expect lines_of(gift, 1) + lines_of(gift, 2) == after
}

test "marks that go to a child keep their ink and the roles that they were given" {
  set_time_limit(120s)
  tab = hall_with(parent)
  tab.click("Red ink")
  draw_in_hall(tab, child[..3])
  tab.click(css(".chip:nth-of-type(6)"))
  tab.click(css(".role", text: "Eye"))
  draw_in_hall(tab, child[3..])
  expect people(tab) == [smiley_roles, smiley_roles]
  expect tab.count(css("[data-face='2'] .mark[stroke='#cf3a4a']")) == 4
  expect tab.is_visible("Mark 2: Eye, set by you") and tab.is_visible("Mark 3: Eye")
}

test "a loop that's been set to Extra stays, even with a face in it" {
  set_time_limit(120s)
  bun = smiley(2000.0, 470.0, 110.0)
  tab = hall_with(parent + bun[..1])
  tab.click("Mark 5: Extra")
  tab.click(css(".role", text: "Extra"))
  draw_in_hall(tab, bun[1..])
  expect people(tab) == [smiley_roles + " extra".repeat(4)]
}

test "a bun and ears stay with their head, with the marks in them" {
  set_time_limit(120s)
  bun = [circle(2000.0, 470.0, 110.0)]
    + [440.0, 490.0].map(y => [1900.0, 1970.0, 2030.0, 2100.0].flat_map(x => dot(x, y)))
  ears = [1720.0, 2280.0].flat_map(x => [circle(x, 800.0, 55.0), dot(x, 800.0)])
  expect people(hall_with(parent + bun + ears)) == [smiley_roles + " extra".repeat(7)]
}

test "a face that's drawn in the close-up stays there, whatever is then drawn in the hall" {
  set_time_limit(120s)
  tab = hall_with(parent)
  for figure in smiley(2290.0, 1050.0, 80.0) { scribble(tab, pad, figure) }
  draw_in_hall(tab, [dot(2290.0, 1055.0), circle(1720.0, 800.0, 55.0)])
  expect people(tab) == [smiley_roles + " extra".repeat(6)]
}
