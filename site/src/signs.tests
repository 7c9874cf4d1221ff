import test_tabs { css, role, wait }
import ./figures { oval }
import ./page_helpers { hall_picture, lead_to, open_hall, progress, scribble, smile_of }

with test_tabs

const news = css("#news")

test "a heart on the barrier makes someone family, and then they smile too" {
  tab = open_hall()
  tab.click("Face 1 is family")
  tab.press_in("Face 2 is family", "space")
  wait(1s)
  expect progress(tab) == "0" and not tab.is_checked("Family")

  lead_to(tab, 1400.0)
  expect smile_of(tab, 1) > 45 and smile_of(tab, 2) <= 15
  expect tab.texts(news) == ["Spotted by 1 of 2 in the family."] and tab.count(css(".joy")) == 1
  lead_to(tab, 3000.0)
  expect tab.texts(news) == ["All the family have spotted them. Welcome home!"]
}

test "with no family, the page says how to choose some" {
  tab = open_hall()
  tab.click("Family")
  tab.click(role(:tab, "Face 3"))
  tab.click("Family")
  expect tab.texts(news) == ["Nobody here is family yet. Tap a heart on the barrier."]
  lead_to(tab, 3600.0)
  expect tab.count(css(".joy")) == 0 and tab.texts(css(".board .status")) == ["ARRIVING"]
}

test "the board names the traveler, and follows their way home" {
  tab = open_hall()
  board = css(".board text")
  expect tab.texts(board) == ["WAITING FOR", "SOMEONE DEAR", "LANDED"]
  tab.type("Who's coming home?", "JO")
  tab.reload()
  lead_to(tab, 1400.0)
  expect tab.texts(board) == ["WELCOME HOME", "JO", "HOME"]
}

test "the invitation to draw stands in the first gap, and goes when the row is full" {
  tab = open_hall()
  invitation = css("#hall .invitation")
  expect tab.attribute(invitation, "transform") == "translate(3640 1080)"
  scribble(tab, hall_picture, oval(3640.0, 1080.0, 440.0, 480.0))
  expect tab.count(invitation) == 0
  tab.click("Clear the crowd")
  expect tab.attribute(invitation, "transform") == "translate(1020 1060)"
  expect tab.texts(news) == ["Nobody's here yet. Draw a head behind the barrier."]
}
