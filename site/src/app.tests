import test_tabs { css, open_tab, wait }
import ./figures { oval }
import ./helpers { smiley }
import ./page_helpers { chips, draw_in_hall, greeters, open_hall, open_link_from, people }

with test_tabs

test "the page opens on a crowd of four, each with a head and a mouth" {
  tab = open_tab("/")
  expect tab.count(greeters) == 4
  expect tab.count(css(".greeter [data-role=head]")) == 4
  expect tab.count(css(".greeter:has([data-role=mouth])")) == 4
}

test "the page fits a phone" {
  tab = open_tab("/")
  tab.resize(340, 700)
  tab.click("Mark 9: Mouth")
  expect not tab.overflows_horizontally(css("html, .toolbar, .corrector"))
}

test "no clicks and keys make the page panic" {
  set_time_limit(180s)
  tab = open_tab("/")
  tab.set_frame_rate(4)
  tab.run_random_steps(60)
}

test "README.md's first welcome goes as it says" {
  set_time_limit(120s)
  tab = open_hall()
  expect tab.attribute(css("#hall .invitation"), "transform") == "translate(3640 1080)"
  draw_in_hall(tab, [oval(3640.0, 1080.0, 450.0, 510.0)] + smiley(3640.0, 1080.0, 225.0)[1..])
  expect chips(tab) == "Head Eye Eye Mouth"

  tab.click("Face 5 is family")
  tab.click("Walk them in")
  wait(8s)
  expect tab.attribute(css("[data-face='5'] [data-role=mouth]"), "fill-opacity") == "1"
  expect tab.texts(css("#news")) == ["All the family have spotted them. Welcome home!"]

  tab.type("Who's coming home?", "JO")
  gift = open_link_from(tab)
  expect gift.is_visible("Go to my own") and gift.texts(css(".board .name")) == ["JO"]
  expect gift.count(greeters) == 5 and people(gift) == people(tab)
  expect gift.is_checked("Face 5 is family")
}
