// Saving, Undo, and a saved drawing that can't be read, as the page shows them.
import json
import test_tabs { BrowserTab, css, open_blank_tab, open_tab, role, wait }
import ./drawing { Drawing }
import ./figures { dot, oval }
import ./helpers { draw, smiley, smiley_roles }
import ./link { Gift }
import ./page_helpers {
  draw_in_hall, greeters, hall_picture, hall_with, head_at, open_hall, open_saved, roles_of,
  scribble, scribble_face,
}
import ./sample

with test_tabs

test "undo and redo go a stroke at a time, and can bring back a cleared crowd" {
  tab = open_hall()
  expect tab.is_disabled("Undo")
  scribble_face(tab, hall_picture, 3640.0, 1080.0)
  tab.press("ctrl+z")
  expect roles_of(tab, 5) == "head eye eye"
  tab.click("Redo")
  tab.click("Clear the crowd")
  expect tab.count(greeters) == 0 and tab.is_disabled("Clear the crowd")
  tab.click("Undo")
  expect tab.count(greeters) == 5 and roles_of(tab, 5) == smiley_roles
}

test "two tabs draw in the same hall, and neither can undo the other's work" {
  set_time_limit(120s)
  first = open_hall()
  second = open_hall()
  scribble(first, hall_picture, oval(3640.0, 1080.0, 440.0, 480.0))
  scribble(second, hall_picture, oval(2230.0, 600.0, 400.0, 400.0))
  wait(500ms)
  expect first.count(greeters) == 6 and first.is_disabled("Undo")
}

test "drawing goes on when the browser can't save it" {
  tab = open_hall()
  tab.set_storage_full(true)
  scribble_face(tab, hall_picture, 3640.0, 1080.0)
  expect roles_of(tab, 5) == smiley_roles
}

test "Undo keeps 200 steps, and none after a reload" {
  set_time_limit(240s)
  var picture = Drawing()
  draw(edit picture, smiley(1500.0, 900.0, 200.0))
  tab = open_saved(picture)
  tab.click(role(:tab, "Face 1"))
  tab.click("Move")
  for i in 0..201 {
    tab.press_in("Move", if i % 2 == 0 { "right" } else { "left" })
  }

  for _ in 0..199 { tab.press("ctrl+z") }
  tab.click("Undo")
  expect head_at(tab, 1) == (1550, 900) and tab.is_disabled("Undo")
  tab.click("Redo")
  tab.reload()
  expect head_at(tab, 1) == (1500, 900) and tab.is_disabled("Undo")
}

test "saved text that can't be read gives the first crowd" {
  tab = open_blank_tab()
  tab.store(:local, "drawing", `{"marks":[{"id":1,"face":1,"stroke":[]}],"next_id":2}`)
  tab.visit("/")
  expect tab.count(greeters) == 4
}

const alerts = css(".alert[role=alert]")
const unread_notice = "Your saved drawing couldn't be read. This is the page's own crowd."

test "a saved drawing that was cut short says so until the next stroke, and is kept" {
  set_time_limit(120s)
  tab = hall_with(smiley(2000.0, 800.0, 240.0))
  cut = (tab.stored(:local, "drawing") else panic("It was saved."))[..500]
  tab.store(:local, "drawing", cut, is_heard: false)
  tab.reload()
  expect tab.count(greeters) == 4 and tab.texts(alerts) == [unread_notice]

  draw_in_hall(tab, [dot(3600.0, 500.0)])
  expect tab.count(alerts) == 0 and tab.stored(:local, "drawing.unread") == cut
}

test "a first visit has no notice, and nor has a saved drawing that's whole, even an empty one" {
  expect open_tab("/").count(alerts) == 0
  expect open_saved(each(Drawing(), sample.first_drawing())).count(alerts) == 0
}

fn open_with_text(saved: Str, address: Str = "/") -> BrowserTab {
  tab = open_blank_tab()
  tab.store(:local, "drawing", saved)
  tab.visit(address)
  tab
}

test "whatever is wrong with the saved text, the notice stays until the drawing is edited" {
  set_time_limit(120s)
  whole = json.encode(sample.first_drawing())
  damaged = each(
    "",
    "[1]",
    "{whole[..whole.size - 1]}",
    whole.replace("black", "mauve"),
    whole.replace(`"id":2,`, `"id":1,`),
  )

  tab = open_with_text(damaged)
  for label in ["Hold still", "Mark 9: Mouth", "Add a face"] { tab.click(label) }
  tab.type("Who's coming home?", "AL")
  tab.reload()
  expect tab.texts(alerts) == [unread_notice] and tab.stored(:local, "drawing") == damaged

  tab.click(each("Face 1 is family", "Erase this face", "Clear the crowd"))
  expect tab.count(alerts) == 0 and tab.stored(:local, "drawing.unread") == damaged
  tab.click("Undo")
  expect tab.count(alerts) == 0
  tab.reload()
  expect tab.count(alerts) == 0
}

test "the notice comes if the text is damaged while the page is open" {
  tab = open_tab("/")
  tab.store(:local, "drawing", "[1]")
  expect tab.texts(alerts) == [unread_notice]
}

test "an edit ends the notice even if it can't be saved" {
  tab = open_with_text("[1]")
  tab.set_storage_full(true)
  expect tab.texts(alerts) == [unread_notice]
  tab.click("Erase this face")
  expect tab.count(greeters) == 3 and not tab.is_visible(unread_notice)
  expect tab.stored(:local, "drawing") == "[1]"
}

test "the notice waits while a gift is on show" {
  gift = link.write(Gift { name: "JO", picture: Drawing() }) else panic("It's small.")
  tab = open_with_text("[1]", address: "/#{gift}")
  expect tab.count(alerts) == 0
  tab.click("Go to my own")
  expect tab.texts(alerts) == [unread_notice]
}

test "the notice of a broken link doesn't call the page's own crowd your drawing" {
  broken = "That link couldn't be read. It may have been cut short."
  tab = open_with_text("[1]", address: "/#cut")
  expect tab.texts(alerts) == [broken, unread_notice]
  tab.click("Erase this face")
  expect tab.texts(alerts) == ["{broken} This is your own drawing."]
}
