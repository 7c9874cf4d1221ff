import test_tabs { css, role, wait }
import ./drawing { traveler }
import ./figures { bow, dot, oval }
import ./helpers { cyclops, smiley_roles }
import ./page_helpers {
  chosen_tab, expect_as_drawn, greeters, hall_picture, hall_with, line, open_hall, pad, people,
  progress, roles_of, scribble, scribble_face,
}
import ./sample

with test_tabs

test "a face that's scribbled behind the barrier joins the crowd, where it was drawn" {
  tab = open_hall()
  scribble_face(tab, hall_picture, 3640.0, 1080.0)
  expect tab.count(greeters) == 5
  expect roles_of(tab, 5) == smiley_roles

  head = Area.around(line(tab, "[data-face='5'] [data-role=head]"))
  expect head.center().distance_to(Vector { x: 3640.0, y: 1080.0 }) < 10.0
  expect progress(tab) == "0"

  tab.reload()
  expect roles_of(tab, 5) == smiley_roles
}

test "a stroke shows while it's drawn, in the chosen ink, and the crowd rests meanwhile" {
  tab = open_hall()
  tab.click("Red ink")
  tab.point_at(hall_picture, 3500.0, 900.0)
  tab.pointer_down()
  tab.point_at(hall_picture, 3800.0, 900.0)
  wait(3s)
  expect Area.around(line(tab, ".wet")).width().is_near(300.0, 6.0)
  expect tab.count(css(".greeter .face[transform^='translate(0 0) rotate(0']")) == 4

  tab.pointer_up()
  expect tab.count(css(".wet")) == 0
  expect tab.attribute(css("[data-face='5'] .mark"), "stroke") == "#cf3a4a"
  wait(3s)
  expect tab.count(css(".greeter .face[transform^='translate(0 0) rotate(0']")) < 4
}

test "a stroke that's interrupted leaves nothing behind" {
  tab = open_hall()
  tab.finger_down(hall_picture, 3500.0, 900.0)
  tab.finger_move(hall_picture, 3800.0, 900.0)
  tab.cancel_touch()
  tab.point_at(hall_picture, 3500.0, 900.0)
  tab.pointer_down()
  tab.point_at(hall_picture, 3800.0, 900.0)
  tab.press("escape")
  tab.pointer_up()
  expect tab.count(greeters) == 4 and tab.count(css(".wet")) == 0 and tab.is_disabled("Undo")
}

test "a second finger doesn't disturb the stroke" {
  tab = open_hall()
  tab.finger_down(hall_picture, 3500.0, 900.0)
  tab.finger_down(hall_picture, 2000.0, 2300.0, finger: 2)
  tab.finger_move(hall_picture, 2500.0, 2300.0, finger: 2)
  tab.finger_up(finger: 2)
  tab.finger_move(hall_picture, 3800.0, 900.0)
  tab.finger_up()
  wait(500ms)
  expect Area.around(line(tab, "[data-face='5'] .mark")).span().is_near(300.0, 6.0)
  expect progress(tab) == "0"
}

test "a stroke that leaves the picture stops at its edge" {
  tab = open_hall()
  tab.point_at(hall_picture, 3700.0, 900.0)
  tab.pointer_down()
  tab.point_at(hall_picture, 4050.0, 900.0)
  tab.pointer_up()
  expect Area.around(line(tab, "[data-face='5'] .mark")).right == 4000.0
}

test "a long scribble of hair is kept whole, just as it looked under the pen" {
  set_time_limit(120s)
  tab = open_hall()
  tab.point_at(hall_picture, 1450.0, 620.0)
  tab.pointer_down()
  for i in 1..=30 {
    tab.point_at(hall_picture, 1450.0 + F64(i % 2) * 460.0, 620.0 + F64(3 * i))
  }

  wet = line(tab, ".wet")
  tab.pointer_up()
  expect wet.size > 500 and line(tab, "[data-face='2'] .mark:last-of-type") == wet
  expect roles_of(tab, 2) == "head eye pupil eye pupil brow brow nose mouth extra extra"
}

test "only a tap on a face with an eye and a mouth chooses it, and any other stroke is drawn" {
  set_time_limit(120s)
  tab = open_hall()
  scribble(tab, hall_picture, bow(900.0, 1130.0, 60.0, 0.0))
  expect tab.count(css("[data-face='1'] .mark")) == 9

  scribble(tab, hall_picture, oval(3640.0, 1080.0, 440.0, 480.0))
  tab.click(role(:tab, "Face 1"))
  scribble(tab, hall_picture, dot(3560.0, 1040.0))
  expect roles_of(tab, 5) == "head eye"
}

test "one eye and a mouth are enough for a first tap to only choose a face" {
  set_time_limit(120s)
  tab = hall_with(cyclops(1700.0) + cyclops(2400.0))
  expect people(tab) == ["head eye mouth", "head eye mouth"]
  scribble(tab, hall_picture, dot(1830.0, 930.0))
  expect tab.texts(chosen_tab) == ["Face 1"]
  expect people(tab) == ["head eye mouth", "head eye mouth"]
}

test "on a phone, a tap that slips by two pixels still only chooses a face" {
  tab = open_hall()
  tab.resize(390, 800)
  tab.finger_down(hall_picture, 900.0, 1130.0)
  tab.finger_move(hall_picture, 922.0, 1130.0)
  tab.finger_up()
  expect tab.count(css("[data-face='1'] .mark")) == 8
  expect tab.texts(chosen_tab) == ["Face 1"]
}

test "at any size, a slip of two pixels each way is a dot, and a move of twenty is a line" {
  set_time_limit(120s)
  tab = open_hall()
  tab.resize(each(340, 700, 1600), 1200)
  tab.click("Add a face")
  paper = each(hall_picture, pad)
  shown = (tab.attribute(paper, "viewBox") else "").words().list()[2].to_float() else panic("bad")
  pixel = shown / tab.bounding_box(paper).width
  for (y, across, down) in [(1000.0, 2.0, 2.0), (1150.0, 20.0, 0.0)] {
    tab.finger_down(paper, 3640.0, y)
    tab.finger_move(paper, 3640.0 + across * pixel, y + down * pixel)
    tab.finger_up()
  }

  fills = [1, 2].map(it => css("[data-face='5'] .mark:nth-of-type({it})"))
  expect fills.filter_map(it => tab.attribute(it, "fill-opacity")) == ["1", "0"]
}

test "clearing the crowd leaves the traveler's face" {
  tab = open_hall()
  tab.click("Clear the crowd")
  tab.click("Hold still")
  wait(1s)
  marks = sample.first_drawing().marks.filter(mark => mark.face == traveler)
  expect_as_drawn(tab, "#hall", marks)
}
