import test_tabs { BrowserTab, css, open_tab, role }
import ./page_helpers { open_hall, roles_of }

with test_tabs

const greeters = css(".greeter")

// A welcome for Jo with three faces, one of which has had its mouth corrected.
fn sent_link() -> Text {
  tab = open_hall()
  tab.type("Who's coming home?", "JO")
  tab.click("Mark 9: Mouth")
  tab.click(css(".role", text: "Brow"))
  tab.click(role(:tab, "Face 1"))
  tab.click("Erase this face")
  tab.click("Copy a link to send")
  expect tab.is_visible("Link copied. The whole drawing is in it.")
  "/#{(tab.copied() else "").cut('#').1 else ""}"
}

// Someone else, who has cleared their own hall, opens the link.
fn recipient(address: Str) -> BrowserTab {
  tab = open_tab("/", browser: "phone")
  tab.click("Clear the crowd")
  tab.visit(address)
  tab
}

test "a link shows the same welcome elsewhere, and leaves that person's own alone" {
  tab = recipient(sent_link())
  expect tab.count(greeters) == 3 and tab.texts(css(".board .name")) == ["JO"]
  expect roles_of(tab, 2) == "head eye pupil eye pupil brow brow nose brow extra"

  tab.press_in("Face 1 is family", "space")
  tab.press("ctrl+z")
  expect tab.count(css("[role=checkbox][aria-checked=true]")) == 2
  tab.click("Go to my own")
  expect tab.count(greeters) == 0 and tab.value("Who's coming home?") == ""
}

test "a gift only replaces one's own drawing after a yes, and Undo brings that back" {
  tab = recipient(sent_link())
  saved = tab.stored(:local, "drawing")
  tab.click("Draw on this one")
  tab.click("Cancel")
  expect tab.stored(:local, "drawing") == saved

  tab.click("Draw on this one")
  tab.click("Replace")
  expect tab.count(greeters) == 3 and tab.value("Who's coming home?") == "JO"
  tab.click(role(:tab, "Face 1"))
  expect tab.is_visible("Mark 9: Brow, set by you")
  tab.click("Undo")
  expect tab.count(greeters) == 0
}

test "a link that was cut short says so" {
  tab = open_tab(sent_link()[..500], browser: "phone")
  expect tab.has_text(css(".alert"), "That link couldn't be read.") and tab.count(greeters) == 4
}
