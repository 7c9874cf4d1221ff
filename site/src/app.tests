import test_tabs { css, open_blank_tab, open_tab }
import ./figures { dot }
import ./helpers { plain_face }
import ./page_helpers { draw_in_hall, hall_with }

with test_tabs

test "the page opens on a crowd of four, each with a head and a mouth" {
  tab = open_tab("/")
  expect tab.count(css(".greeter")) == 4
  expect tab.count(css(".greeter [data-role=head]")) == 4
  expect tab.count(css(".greeter:has([data-role=mouth])")) == 4
}

test "the page fits a phone" {
  tab = open_tab("/")
  tab.resize(340, 700)
  tab.click("Mark 9: Mouth")
  expect not tab.overflows_horizontally(css("html, .toolbar, .corrector"))
}

test "saved text that can't be read gives the first crowd" {
  tab = open_blank_tab()
  tab.store(:local, "drawing", `{"marks":[{"id":1,"face":1,"stroke":[]}],"next_id":2}`)
  tab.visit("/")
  expect tab.count(css(".greeter")) == 4
}

const alerts = css(".alert[role=alert]")
const unread_notice = "Your saved drawing couldn't be read. This is the page's own crowd."

test "a saved drawing that was cut short says so until the next stroke, and is kept" {
  set_time_limit(120s)
  tab = hall_with(plain_face(2000.0, 800.0, 240.0))
  cut = (tab.stored(:local, "drawing") else panic("It was saved."))[..500]
  tab.store(:local, "drawing", cut, is_heard: false)
  tab.reload()
  expect tab.count(css(".greeter")) == 4 and tab.texts(alerts) == [unread_notice]

  draw_in_hall(tab, [dot(3600.0, 500.0)])
  expect tab.count(alerts) == 0 and tab.stored(:local, "drawing.unread") == cut
}

test "a first visit has no notice" { expect open_tab("/").count(alerts) == 0 }

test "no clicks and keys make the page panic" {
  set_time_limit(180s)
  tab = open_tab("/")
  tab.set_frame_rate(4)
  tab.run_random_steps(60)
}
