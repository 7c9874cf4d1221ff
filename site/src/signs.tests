import test_tabs { BrowserTab, css, role, wait }
import ./drawing { Drawing }
import ./figures { oval }
import ./helpers { draw, smiley }
import ./page_helpers { hall_picture, lead_to, open_hall, open_saved, progress, scribble, smile_of }

with test_tabs

const news = css("#news")

test "a heart on the barrier makes someone family, and then they smile too" {
  tab = open_hall()
  tab.click("Face 1 is family")
  tab.press_in("Face 2 is family", "space")
  wait(1s)
  expect progress(tab) == "0" and not tab.is_checked("Family")

  lead_to(tab, 1400.0)
  expect smile_of(tab, 1) > 45 and smile_of(tab, 2) <= 15
  expect tab.texts(news) == ["Spotted by 1 of 2 in the family."] and tab.count(css(".joy")) == 1
  lead_to(tab, 3000.0)
  expect tab.texts(news) == ["All the family have spotted them. Welcome home!"]
}

// Smileys in rows of ten, which start at these places.
fn open_crowd(size: Size, rows: [(F64, F64)]) -> BrowserTab {
  var picture = Drawing()
  for i in 0..size {
    (x, y) = rows[i / 10]
    draw(edit picture, smiley(x + 320.0 * F64(i % 10), y, 110.0))
  }

  tab = open_saved(picture)
  tab.click("Hold still")
  expect tab.count(css(".badge-heart")) == size
  tab
}

const three_rows = [(900.0, 500.0), (1000.0, 900.0), (1100.0, 1300.0)]
const four_rows = [(900.0, 420.0), (980.0, 740.0), (1060.0, 1060.0), (940.0, 1380.0)]

// Presses on one face's heart, this far from its middle, in the hall's units.
fn press_heart(tab: BrowserTab, number: Int, right: F64 = 0.0, down: F64 = 0.0) {
  whole = tab.bounding_box(hall_picture)
  heart = tab.bounding_box(css("[aria-label='Face {number} is family'] .heart"))
  scale = 4000.0 / whole.width
  x = (heart.x + heart.width / 2.0 - whole.x) * scale
  y = (heart.y + heart.height / 2.0 - whole.y) * scale
  tab.point_at(hall_picture, x + right, y + down)
  tab.pointer_down()
  tab.pointer_up()
}

// Expects that the family is just the first `count` faces.
fn expect_family(tab: BrowserTab, count: Int) {
  expect tab.is_checked("Face {count} is family")
  expect tab.count(css(".badge-heart[aria-checked=true]")) == count
}

test "in a large crowd, a click on the middle of a heart makes that person family, and nobody else" {
  set_time_limit(240s)
  size = each(26, 30, 40)
  tab = open_crowd(size, if size > 30 { four_rows[..] } else { three_rows[..] })
  for number in 1..=size {
    press_heart(tab, number)
    expect_family(tab, number)
  }
}

test "among small hearts, a tap goes to the one whose middle is nearest" {
  set_time_limit(120s)
  tab = open_crowd(40, four_rows)

  // They're 76 apart.
  press_heart(tab, 1, right: 32.0, down: 90.0)
  expect_family(tab, 1)
  press_heart(tab, 1, right: 44.0, down: -90.0)
  expect_family(tab, 2)
}

test "in a large crowd, Space changes just the heart that has the focus" {
  set_time_limit(120s)
  tab = open_crowd(40, four_rows)
  for number in 1..=40 {
    tab.press_in("Face {number} is family", "space")
    expect_family(tab, number)
  }
}

test "no heart covers another" {
  set_time_limit(120s)
  tab = open_crowd(each(13, 26, 30), three_rows)
  for part in [".target", ".cord.edge", ".heart"] {
    boxes = tab.bounding_boxes(css(".badge-heart {part}"))
    for i in 1..boxes.size {
      expect boxes[i - 1].x + boxes[i - 1].width < boxes[i].x + 0.01
    }
  }
}

test "with no family, the page says how to choose some" {
  tab = open_hall()
  tab.click("Family")
  tab.click(role(:tab, "Face 3"))
  tab.click("Family")
  expect tab.texts(news) == ["Nobody here is family yet. Tap a heart on the barrier."]
  lead_to(tab, 3600.0)
  expect tab.count(css(".joy")) == 0 and tab.texts(css(".board .status")) == ["ARRIVING"]
}

test "the board names the traveler, and follows their way home" {
  tab = open_hall()
  board = css(".board text")
  expect tab.texts(board) == ["WAITING FOR", "SOMEONE DEAR", "LANDED"]
  tab.type("Who's coming home?", "JO")
  tab.reload()
  lead_to(tab, 1400.0)
  expect tab.texts(board) == ["WELCOME HOME", "JO", "HOME"]
}

test "the invitation to draw stands in the first gap, and goes when the row is full" {
  tab = open_hall()
  invitation = css("#hall .invitation")
  expect tab.attribute(invitation, "transform") == "translate(3640 1080)"
  scribble(tab, hall_picture, oval(3640.0, 1080.0, 440.0, 480.0))
  expect tab.count(invitation) == 0
  tab.click("Clear the crowd")
  expect tab.attribute(invitation, "transform") == "translate(1020 1060)"
  expect tab.texts(news) == ["Nobody's here yet. Draw a head behind the barrier."]
}
