import test_tabs { css, open_tab }
import ./page_helpers { greeters }

with test_tabs

test "the page opens on a crowd of four, each with a head and a mouth" {
  tab = open_tab("/")
  expect tab.count(greeters) == 4
  expect tab.count(css(".greeter [data-role=head]")) == 4
  expect tab.count(css(".greeter:has([data-role=mouth])")) == 4
}

test "the page fits a phone" {
  tab = open_tab("/")
  tab.resize(340, 700)
  tab.click("Mark 9: Mouth")
  expect not tab.overflows_horizontally(css("html, .toolbar, .corrector"))
}

test "no clicks and keys make the page panic" {
  set_time_limit(180s)
  tab = open_tab("/")
  tab.set_frame_rate(4)
  tab.run_random_steps(60)
}
