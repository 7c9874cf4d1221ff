import test_tabs { becomes_true, css, wait }
import ./drawing { Drawing }
import ./geometry { Area }
import ./helpers { circle, couple, draw, smiley }
import ./page_helpers {
  greeters, hall_picture, lead_to, line, open_hall, open_saved, progress, smile_of,
}
import ./pen
import ./sample

with test_tabs

// In the first crowd, faces 1 to 4 stand at 1020, 1680, 2340 and 3000, and 2 and 3 are family.

test "dragging the traveler past makes family smile, and nobody else" {
  tab = open_hall()
  tab.point_at(hall_picture, 400.0, 1500.0)
  tab.pointer_down()
  tab.point_at(hall_picture, 1403.0, 2200.0)
  wait(2s)
  expect progress(tab) == "30"
  expect smile_of(tab, 2) > 45 and smile_of(tab, 1) < 10
  expect tab.texts(css("#news")) == ["Spotted by 1 of 2 in the family."]

  tab.pointer_up()
  tab.point_at(hall_picture, 3000.0, 2200.0)
  wait(1s)
  expect progress(tab) == "30"
}

test "the traveler smiles only once family have spotted them" {
  tab = open_hall()
  mouth = css(".traveler [data-role=mouth]")
  lead_to(tab, 1020.0)
  expect tab.attribute(mouth, "fill-opacity") == "0"
  lead_to(tab, 1680.0)
  expect tab.attribute(mouth, "fill-opacity") == "1"
}

test "the crowd blinks while it waits" {
  tab = open_hall()
  eye = "[data-face='2'] .mark:nth-of-type(2)"
  expect Area.around(line(tab, eye)).height() > 100.0
  expect becomes_true(5s, () => Area.around(line(tab, eye)).height() < 20.0)
}

test "the faces follow the traveler" {
  tab = open_hall()
  nose = "[data-face='4'] [data-role=nose]"
  drawn = Area.around(line(tab, nose)).center().x
  lead_to(tab, 2400.0)
  expect Area.around(line(tab, nose)).center().x < drawn - 20.0
  lead_to(tab, 3600.0)
  expect Area.around(line(tab, nose)).center().x > drawn + 20.0
}

test "holding still shows every mark exactly as it was drawn, even after a smile" {
  tab = open_hall()
  lead_to(tab, 2400.0)
  tab.click("Hold still")
  wait(2s)
  for face in 1..=4 {
    head = "[data-face='{face}'] .face"
    expect (tab.attribute(css(head), "transform") else "").starts_with("translate(0 0) rotate(0")
    marks = sample.first_drawing().marks_of(face)
    expect tab.count(css("{head} polyline")) == marks.size
    for i, mark in marks {
      expect line(tab, "{head} polyline:nth-of-type({i + 1})") == mark.stroke
    }
  }
}

test "hair isn't bent, but goes wherever the head does" {
  tab = open_hall()
  hair = "[data-face='2'] .face > [data-role=extra]"
  drawn = line(tab, hair)
  lead_to(tab, 2400.0)
  expect line(tab, hair) == drawn
  moved = tab.attribute(css("[data-face='2'] .face:has(> [data-role=head])"), "transform") else ""
  expect moved.starts_with("translate(26 ")
}

test "the traveler can be walked in by a button, and sent back" {
  tab = open_hall()
  tab.click("Walk them in")
  wait(8s)
  expect progress(tab) == "100"
  tab.click("Back to the doors")
  wait(2s)
  expect progress(tab) == "0"
  expect smile_of(tab, 2) <= 15  // Its wavy mouth was drawn with that much of a dip.
}

test "with reduced motion, family smile without bouncing" {
  tab = open_hall()
  tab.set_reduced_motion(true)
  lead_to(tab, 2400.0)
  expect smile_of(tab, 2) > 45
  expect (tab.attribute(css("[data-face='2'] .face"), "transform") else "").starts_with(
    "translate(26 0) rotate(0 "
  )
}

test "the arrow keys walk the traveler, who can't leave the hall" {
  tab = open_hall()
  for key in ["left", "right", "right"] { tab.press_in("The traveler's walk", key) }
  wait(1s)
  expect progress(tab) == "11"
  for key in ["end", "right"] { tab.press(key) }
  wait(1s)
  expect progress(tab) == "100"
}

test "a child's raised arm doesn't hide the parent's smile" {
  var picture = Drawing()
  draw(edit picture, smiley(2000.0, 800.0, 240.0) + smiley(2250.0, 860.0, 90.0))
  picture.apply(:set_family(2, true))
  tab = open_saved(picture)
  lead_to(tab, 3600.0)

  // What comes later in an SVG is painted on top.
  mouth = tab.bounding_box(css("[data-face='1'] [data-role=mouth]"))
  expect tab.bounding_boxes(css(".arm")).any(arm => arm.overlaps(mouth))
  on_top = css("[data-face='1'] ~ * .arm")
  expect tab.count(on_top) == 0 or not tab.bounding_boxes(on_top).any(arm => arm.overlaps(mouth))
}

test "wherever people stand, no coat, arm or hand is painted over a face in the crowd" {
  var picture = sample.first_drawing()
  draw(edit picture, smiley(2000.0, each(500.0, 950.0, 1400.0), 90.0))
  tab = open_saved(picture)
  expect tab.count(greeters) == 5 and tab.count(css(".arm")) == 10
  expect tab.count(css(".greeter ~ :not(.traveler) :is(.collar, .arm, .hand)")) == 0
}

type Heads = List<(i8, i8, u8)> where it.size <= 5

test "no head is wholly behind another" (heads: Heads) {
  var picture = Drawing()
  for (x, y, size) in [(i8(0), i8(0), u8(0))] + heads {
    ring = circle(2000.0 + 2.0 * F64(x), 800.0 + 2.0 * F64(y), 110.0 + 2.0 * F64(size))
    picture.apply(:draw(picture.unused_face(), pen.stroke_through(ring), :black))
  }

  tab = open_saved(picture)
  for under in picture.marks {
    for over in picture.marks {
      if tab.count(css("[data-face='{under.face}'] ~ [data-face='{over.face}']")) == 0 { continue }
      (small, large) = (Area.around(under.stroke), Area.around(over.stroke))
      expect large == small or large.joined(small) != large
    }
  }
}

// The couple, a small child, a child in front of the left, and someone at the far end.
fn five_in_the_family() -> Drawing {
  var picture = couple()
  for (x, y, radius) in [(2300.0, 1100.0, 90.0), (1600.0, 1300.0, 110.0), (3720.0, 900.0, 220.0)] {
    draw(edit picture, smiley(x, y, radius))
  }

  for face in 1..=5 { picture.apply(:set_family(face, true)) }
  picture
}

test "a child has small hands and keeps their head on their neck, and no hand leaves the hall" {
  set_time_limit(120s)
  tab = open_saved(five_in_the_family())
  whole = tab.bounding_box(hall_picture)
  tab.click("Walk them in")
  for _ in 0..16 {
    wait(500ms)
    [grown, small, last] = [1, 3, 5].map(
      it => tab.bounding_boxes(css("[data-wearer='{it}'] circle"))
    ) else panic("There are three.")
    expect small[0].width < 0.5 * grown[0].width
    expect last.size == 2 and last.all(hand => hand.x + hand.width <= whole.x + whole.width)

    neck = tab.bounding_box(css("[data-wearer='3'] .neck"))
    head = tab.bounding_box(css("[data-face='3'] .paper"))
    expect neck.overlaps(head)
    expect (neck.x + neck.width / 2.0 - head.x - head.width / 2.0).abs() < 0.15 * head.width
  }

  expect progress(tab) == "100"
}

test "each heart's ring matches its coat, and a ribbon joins them where people overlap" {
  tab = open_saved(five_in_the_family())
  tab.click("Hold still")
  wait(1s)
  coats = [1, 4, 3, 2, 5].map(face => tab.attribute(css("[data-wearer='{face}'] [rx]"), "fill"))
  rings = [1, 2, 3, 4, 5].map(number => {
    tab.attribute(css("[aria-label='Face {number} is family'] .cord[stroke]"), "stroke")
  })

  expect rings == coats and Set.of(coats).size == 5

  // The child is 110 either side of 1600, and their heart has had to step aside.
  ribbons = [1, 4].map(face => {
    text = tab.attribute(css(".ribbon[data-wearer='{face}'] .edge"), "d") else ""
    text.words().list().filter_map(word => word.to_float()?.round())
  })

  expect ribbons == [[1389.0, 1235.0, 1500.0, 1580.0], [1661.0, 1484.0, 1740.0, 1580.0]]
  expect tab.count(css(".ribbon")) == 2
}
