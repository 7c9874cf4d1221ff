import test_tabs { BrowserTab, css }
import ./figures { bow, dot }
import ./page_helpers { lead_to, line, open_hall, pad, roles_of, scribble, smile_of }

with test_tabs

// The close-up opens on face 2, whose ninth mark is its mouth and whose tenth is its hair.
fn correct_mouth_to_extra(tab: BrowserTab) {
  tab.click("Mark 9: Mouth")
  tab.click(css(".role", text: "Extra"))
}

test "every mark is listed once, with the role that it has in the hall" {
  tab = open_hall()
  expect tab.texts(css(".chip")).join(" ") == "Head Eye Pupil Eye Pupil Brow Brow Nose Mouth Extra"
  expect roles_of(tab, 2) == "head eye pupil eye pupil brow brow nose mouth extra"
}

test "a corrected role stays through more drawing, erasing and a reload" {
  tab = open_hall()
  correct_mouth_to_extra(tab)
  scribble(tab, pad, bow(1680.0, 1140.0, 90.0, 0.0))
  tab.click("Mark 1: Head")
  tab.click("Erase mark")
  tab.reload()
  expect tab.is_visible("Mark 8: Extra, set by you")
  expect roles_of(tab, 2).words().list()[7] == "extra"
}

test "a mark acts its corrected role" {
  tab = open_hall()
  correct_mouth_to_extra(tab)
  old_mouth = "[data-face='2'] .mark:nth-of-type(9)"
  drawn = line(tab, old_mouth)
  tab.click("Mark 8: Nose")
  tab.click(css(".role", text: "Mouth"))
  lead_to(tab, 1700.0)
  expect line(tab, old_mouth) == drawn and smile_of(tab, 2) > 45
}

test "a correction can be handed back to the page, or undone" {
  tab = open_hall()
  correct_mouth_to_extra(tab)
  expect tab.has_text(css(".corrector"), "You set this role")
  tab.click("Let the page guess")
  expect tab.is_visible("Mark 9: Mouth") and tab.is_disabled("Let the page guess")
  tab.click("Undo")
  expect tab.is_visible("Mark 9: Extra, set by you")
}

test "the Pick tool finds the mark under the pointer, and draws nothing" {
  tab = open_hall()
  tab.click("Pick")
  scribble(tab, pad, dot(1680.0, 1090.0))
  expect tab.texts(css(".chip[aria-pressed=true]")) == ["Mouth"] and tab.is_disabled("Undo")
  tab.press("delete")
  tab.press("delete")
  expect roles_of(tab, 2) == "head eye pupil eye pupil brow brow nose extra"
}

test "a blank can be drawn on though Pick was the last tool" {
  tab = open_hall()
  tab.click("Pick")
  tab.click("Erase this face")
  scribble(tab, pad, dot(1600.0, 900.0))
  scribble(tab, pad, dot(1760.0, 900.0))
  expect roles_of(tab, 2) == "eye eye"
}
