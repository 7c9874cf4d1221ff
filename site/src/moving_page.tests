// Moving someone, as the page shows it.
import test_tabs { BrowserTab, css, role, wait }
import ./drawing { Drawing, traveler }
import ./figures { bow, dot, lines }
import ./geometry { Area, Point }
import ./helpers { circle, couple, draw, hold, placard, smiley, smiley_roles }
import ./page_helpers {
  chips, chosen_tab, draw_in_hall, hall_picture, hall_with, head_at, held_lines, hold_switch,
  lead_to, mark_at, open_link_from, open_saved, pad, people, progress, scribble, set_role,
  shown_in_pad, switch_notice,
}
import ./pen

with test_tabs

// The left is family, and so is in the close-up.
fn family() -> Drawing {
  var picture = couple()
  picture.apply(:set_family(1, true))
  picture
}

fn moving(picture: Drawing) -> BrowserTab {
  tab = open_saved(picture)
  tab.click("Move")
  tab
}

test "by the keyboard alone, each arrow moves them 50, as one step" {
  tab = open_saved(family())
  tab.press_in("Move", "right")
  expect head_at(tab, 1) == (1500, 900)

  for key in ["space", "right", "right", "up"] { tab.press(key) }
  expect head_at(tab, 1) == (1600, 850) and progress(tab) == "0" and tab.is_checked("Move")
  tab.press("ctrl+z")
  expect head_at(tab, 1) == (1600, 900)
  for key in ["left", "down"] { tab.press(key) }
  expect head_at(tab, 1) == (1550, 950)

  tab.press_in("Hold still", "right")
  expect head_at(tab, 1) == (1550, 950) and head_at(tab, 2) == (3000, 900)
}

test "the switch keeps the focus as they pass a neighbor" {
  var picture = family()
  picture.apply(:shift(1, Point { x: 1480 }))
  tab = moving(picture)
  tab.focus("Move")
  for _ in 0..3 { tab.press("right") }
  expect head_at(tab, 1) == (3130, 900) and tab.is_visible("for Face 2")
}

test "a key press is cut short at the edge, and is then no step for Undo" {
  var picture = family()
  picture.apply(:shift(1, Point { x: -580 }))
  tab = moving(picture)
  for _ in 0..3 { tab.press_in("Move", "left") }
  expect head_at(tab, 1) == (900, 900)
  tab.click("Undo")
  expect head_at(tab, 1) == (920, 900) and tab.is_disabled("Undo")
}

test "the close-up follows each move, Undo and Redo, with or without something held" {
  var picture = family()
  if each(false, true) { hold(edit picture, 1, placard) }
  tab = moving(picture)
  before = shown_in_pad(tab)
  steps = [("right", 50), ("right", 100), ("ctrl+z", 50), ("ctrl+z", 0), ("ctrl+shift+z", 50)]
  for (key, x) in steps {
    tab.press_in("Move", key)
    shown = shown_in_pad(tab)
    expect shown.left.is_near(before.left + F64(x), 0.01) and shown.top.is_near(before.top, 0.01)
    expect shown.width().is_near(before.width(), 0.01)
  }
}

test "with the switch on, a stroke in the close-up is drawn, where they now are" {
  tab = moving(family())
  for _ in 0..4 { tab.press_in("Move", "right") }
  scribble(tab, pad, lines([(1700.0, 890.0), (1700.0, 940.0)]))
  expect chips(tab) == "Head Eye Eye Mouth Nose" and tab.is_checked("Move")
  expect head_at(tab, 1) == (1700, 900)
}

fn drag(tab: BrowserTab, from: (F64, F64), to: (F64, F64)) {
  scribble(tab, hall_picture, lines([from, to]))
}

// Begins a drag, and doesn't let go.
fn pull(tab: BrowserTab, from: (F64, F64), to: (F64, F64)) {
  tab.point_at(hall_picture, from.0, from.1)
  tab.pointer_down()
  tab.point_at(hall_picture, to.0, to.1)
}

// A drag may be out by a pixel of the screen, which is under 5 of the hall's units.
fn is_about(found: (Int, Int), wanted: (Int, Int)) -> Bool {
  (found.0 - wanted.0).abs() <= 5 and (found.1 - wanted.1).abs() <= 5
}

fn held_box(tab: BrowserTab, face: Int) -> ((Int, Int), (Int, Int)) {
  corners = Area.around(held_lines(tab, face)[0]).corners().map(corner => corner.rounded())
  ((corners[0].x, corners[0].y), (corners[3].x, corners[3].y))
}

test "a drag carries them with their heart, through Undo, Redo, a reload and a link" {
  set_time_limit(120s)
  tab = moving(family())
  drag(tab, (2200.0, 1200.0), (2700.0, 1000.0))
  there = head_at(tab, 1)
  expect is_about(there, (2000, 700)) and head_at(tab, 2) == (3000, 900)
  expect people(tab) == [smiley_roles, smiley_roles] and tab.count(css(".greeter .mark")) == 8
  expect tab.is_checked("Face 1 is family")
  expect tab.attribute("Face 1 is family", "transform") == "translate({there.0} 1750)"

  tab.click("Undo")
  expect head_at(tab, 1) == (1500, 900) and tab.is_disabled("Undo")
  tab.click("Redo")
  expect head_at(tab, 1) == there
  tab.reload()
  expect head_at(tab, 1) == there and not tab.is_checked("Move")

  gift = open_link_from(tab)
  drag(gift, (2200.0, 1200.0), (2700.0, 1000.0))
  expect head_at(gift, 1) == there and not gift.is_visible("Move")
}

// Where the left's face, body, arm, sign, heart and ring are drawn.
fn whereabouts(tab: BrowserTab) -> List<Text?> {
  [
    (mark_at(1, 4), "points"),
    ("[data-wearer='1'] > g:first-child", "transform"),
    ("[data-wearer='1'] > g:last-child .hand", "cx"),
    ("[data-holder='1'] .paper", "points"),
    (".badge-heart[aria-checked=true]", "transform"),
    (".notice .ring", "x"),
  ].map(((selector, name)) => tab.attribute(css(selector), name))
}

test "during a drag, all of them is shown just where it will land, even past a neighbor" {
  var picture = family()
  hold(edit picture, 1, [circle(1850.0, 1100.0, 100.0)])
  tab = moving(picture)
  tab.click("Hold still")
  wait(1s)
  before = whereabouts(tab)
  tab.finger_down(hall_picture, 1500.0, 900.0)
  tab.finger_move(hall_picture, 2000.0, 1000.0)
  tab.finger_move(hall_picture, 3900.0, 500.0)
  under_way = whereabouts(tab)
  expect [0, 1, 3, 4, 5].all(i => under_way[i] != before[i]) and tab.is_disabled("Undo")
  tab.finger_up()
  expect whereabouts(tab) == under_way and is_about(head_at(tab, 1), (3550, 500))
}

test "a drag goes as far as the pointer does, even off the hall" {
  tab = moving(family())
  drag(tab, (3900.0, 1500.0), (4300.0, 2300.0))
  expect is_about(head_at(tab, 1), (1900, 1380)) and progress(tab) == "0"
}

test "what they hold goes along, and a correction stays" {
  set_time_limit(120s)
  tab = open_saved(family())
  set_role(tab, 4, "Nose")
  tab.click(hold_switch)
  draw_in_hall(tab, placard[..1])
  tab.click("Move")
  for _ in 0..6 { tab.press("left") }
  drag(tab, (2200.0, 1200.0), (2200.0, 1400.0))
  box = held_box(tab, 1)
  expect is_about(head_at(tab, 1), (1200, 1100))
  expect is_about(box.0, (1500, 700)) and is_about(box.1, (2100, 1100))
  expect chips(tab) == "Head Eye Eye Nose Held" and tab.is_visible("Mark 4: Nose, set by you")
}

test "past a neighbor they have a new number and the same coat, and watch from there" {
  set_time_limit(120s)
  tab = moving(family())
  coat = css("[data-wearer='1'] [rx]")
  color = tab.attribute(coat, "fill")
  drag(tab, (1500.0, 900.0), (3500.0, 900.0))
  expect tab.texts(chosen_tab) == ["Face 2"]
  expect tab.is_checked("Face 2 is family") and not tab.is_checked("Face 1 is family")
  expect tab.attribute(coat, "fill") == color

  mouth = css("[data-face='1'] [data-role=mouth]")
  lead_to(tab, 2000.0)
  expect (tab.attribute(css("[data-face='1'] .face"), "transform") else "").starts_with(
    "translate(-"
  )
  expect tab.attribute(mouth, "fill-opacity") == "0"
  lead_to(tab, 3300.0)
  expect tab.attribute(mouth, "fill-opacity") == "1"
}

test "someone who's put over another stays themselves, and leaves with just their own marks" {
  var picture = family()
  draw(edit picture, smiley(2200.0, 1100.0, 110.0))
  tab = open_saved(picture)
  tab.click(role(:tab, "Face 2"))
  tab.click("Move")
  for (from, to) in [((2200, 1100), (3000, 1050)), ((3000, 1050), (2200, 1100))] {
    drag(tab, (F64(from.0), F64(from.1)), (F64(to.0), F64(to.1)))
    expect people(tab) == [smiley_roles, smiley_roles, smiley_roles]
    expect is_about(head_at(tab, 3), to) and head_at(tab, 2) == (3000, 900)
  }
}

test "a smile under two dots that were moved into a circle goes to one of them, and joins nobody" {
  set_time_limit(120s)
  (radius, roles) = each((300.0, "head mouth, eye eye"), (400.0, "head, eye eye mouth"))
  tab = hall_with([circle(1500.0, 900.0, radius), dot(2430.0, 860.0), dot(2570.0, 860.0)])
  tab.click("Move")
  for _ in 0..20 { tab.press_in("Move", "left") }
  tab.click("Move")
  draw_in_hall(tab, [bow(1500.0, 980.0, 160.0, 40.0)])
  expect people(tab).join(", ") == roles
}

test "they take later strokes from their new place, and their old one is free" {
  set_time_limit(120s)
  tab = moving(family())
  drag(tab, (2200.0, 1200.0), (2700.0, 1000.0))
  tab.click("Move")
  draw_in_hall(tab, [lines([(2000.0, 690.0), (2000.0, 740.0)])] + smiley(1500.0, 900.0, 200.0))
  expect people(tab) == ["{smiley_roles} nose", smiley_roles, smiley_roles]
  expect not tab.is_checked("Face 1 is family") and tab.is_checked("Face 2 is family")
}

test "a tap does nothing, and nor does a drag that's dropped or comes back" {
  set_time_limit(120s)
  tab = moving(family())
  draw_in_hall(tab, [dot(2200.0, 600.0), dot(3000.0, 930.0)])
  pull(tab, (2200.0, 600.0), (2500.0, 800.0))
  expect is_about(head_at(tab, 1), (1800, 1100)) and tab.count(css(".wet")) == 0
  match each(0..3) {
    0 => tab.press("escape")
    1 => for _ in 0..2 { tab.press_in("Move", "space") }
    else => tab.point_at(hall_picture, 2200.0, 600.0)
  }

  expect head_at(tab, 1) == (1500, 900)
  tab.pointer_up()
  expect head_at(tab, 1) == (1500, 900) and people(tab) == [smiley_roles, smiley_roles]
  expect tab.is_disabled("Undo") and tab.is_checked("Move")
}

test "a stroke that's under way when the switch goes on isn't drawn" {
  tab = open_saved(family())
  pull(tab, (2200.0, 600.0), (2500.0, 800.0))
  tab.press_in("Move", "space")
  tab.pointer_up()
  expect head_at(tab, 1) == (1500, 900) and tab.is_disabled("Undo")
}

test "the traveler can't be moved, and a banner can" {
  set_time_limit(120s)
  var picture = family()
  picture.apply(:draw(traveler, pen.stroke_through(circle(2000.0, 1000.0, 200.0)), :black))
  tab = moving(picture)
  tab.click(role(:tab, "The traveler"))
  expect not tab.is_checked("Move") and tab.is_disabled("Move")

  draw_in_hall(tab, [circle(2250.0, 600.0, 150.0)])
  set_role(tab, 1, "Held")
  tab.click("Move")
  expect tab.texts(switch_notice) == ["Moving Banner 1: drag behind the barrier"]
  drag(tab, (2250.0, 600.0), (2250.0, 800.0))
  box = held_box(tab, 3)
  expect is_about(box.0, (2100, 650)) and is_about(box.1, (2400, 950))
  expect chips(tab) == "Held" and people(tab) == [smiley_roles, smiley_roles]
}
