import test_tabs { css, open_tab }

with test_tabs

test "the page opens on a crowd of four, each with a head and a mouth" {
  tab = open_tab("/")
  expect tab.count(css(".greeter")) == 4
  expect tab.count(css(".greeter [data-role=head]")) == 4
  expect tab.count(css(".greeter:has([data-role=mouth])")) == 4
}
