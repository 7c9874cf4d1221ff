import json
import test_tabs { BrowserTab, css, open_tab, role }
import ./figures { oval }
import ./page_helpers { greeters, hall_picture, open_hall, roles_of, scribble }
import ./sample

with test_tabs

// A welcome for Jo with three faces, one of which has had its mouth corrected.
fn sent_link() -> Text {
  tab = open_hall()
  tab.type("Who's coming home?", "JO")
  tab.click("Mark 9: Mouth")
  tab.click(css(".role", text: "Brow"))
  tab.click(role(:tab, "Face 1"))
  tab.click("Erase this face")
  tab.click("Copy a link to send")
  expect tab.is_visible("Link copied. The whole drawing is in it.")
  "/#{(tab.copied() else "").cut('#').1 else ""}"
}

// Someone else, who has cleared their own hall, opens the link.
fn recipient(address: Str) -> BrowserTab {
  tab = open_tab("/", browser: "phone")
  tab.click("Clear the crowd")
  tab.visit(address)
  tab
}

test "a link shows the same welcome elsewhere, and leaves that person's own alone" {
  tab = recipient(sent_link())
  expect tab.count(greeters) == 3 and tab.texts(css(".board .name")) == ["JO"]
  expect roles_of(tab, 2) == "head eye pupil eye pupil brow brow nose brow extra"

  tab.press_in("Face 1 is family", "space")
  tab.press("ctrl+z")
  expect tab.count(css("[role=checkbox][aria-checked=true]")) == 2
  tab.click("Go to my own")
  expect tab.count(greeters) == 0 and tab.value("Who's coming home?") == ""
}

test "a gift only replaces one's own drawing after a yes, and Undo brings that back" {
  tab = recipient(sent_link())
  saved = tab.stored(:local, "drawing")
  tab.click("Draw on this one")
  tab.click("Cancel")
  expect tab.stored(:local, "drawing") == saved

  tab.click("Draw on this one")
  tab.click("Replace")
  expect tab.count(greeters) == 3 and tab.value("Who's coming home?") == "JO"
  tab.click(role(:tab, "Face 1"))
  expect tab.is_visible("Mark 9: Brow, set by you")
  tab.click("Undo")
  expect tab.count(greeters) == 0
}

test "Undo brings back the name that a gift replaced" {
  address = sent_link()
  tab = open_tab("/", browser: "phone")
  tab.type("Who's coming home?", "AL")
  tab.visit(address)
  tab.click("Draw on this one")
  tab.click("Replace")
  tab.click("Undo")
  expect tab.value("Who's coming home?") == "AL" and tab.count(greeters) == 4
}

test "a link that was cut short says so" {
  tab = open_tab(sent_link()[..500], browser: "phone")
  expect tab.has_text(css(".alert"), "That link couldn't be read.") and tab.count(greeters) == 4
}

test "nothing that's done to a gift changes one's own drawing, or its history" {
  set_time_limit(120s)
  address = sent_link()
  tab = open_tab("/", browser: "phone")
  for face in [1, 4] { tab.click("Face {face} is family") }
  tab.click("Undo")
  tab.click("Mark 9: Mouth")
  saved = tab.stored(:local, "drawing")

  // Only the fragment changes, so the page stays open, with a step to undo and one to redo.
  tab.visit(address)
  expect tab.is_visible("Go to my own")
  for keys in ["ctrl+z", "ctrl+shift+z", "delete"] {
    tab.press_in("The traveler's walk", keys)
    expect tab.stored(:local, "drawing") == saved
  }

  scribble(tab, hall_picture, oval(3640.0, 1080.0, 440.0, 480.0))
  expect tab.stored(:local, "drawing") == saved and tab.count(greeters) == 3

  tab.click("Go to my own")
  tab.press_in("The traveler's walk", "ctrl+shift+z")
  expect tab.is_checked("Face 1 is family") and tab.is_checked("Face 4 is family")
}

test "a gift asks before it replaces a name, and doesn't ask someone who has nothing to lose" {
  address = sent_link()
  named = open_tab("/", browser: "phone")
  named.type("Who's coming home?", "AL")
  named.visit(address)
  named.click("Draw on this one")
  named.click("Cancel")
  named.click("Go to my own")
  expect named.value("Who's coming home?") == "AL" and named.count(greeters) == 4

  fresh = open_tab(address, browser: "tablet")
  fresh.click("Draw on this one")
  expect fresh.value("Who's coming home?") == "JO" and fresh.count(greeters) == 3
}

test "a gift asks before it replaces a drawing or a name that this tab has missed" {
  (key, text) = each(("drawing", json.encode(drawing.Drawing())), ("name", json.encode("AL")))
  tab = open_tab(sent_link(), browser: "phone")
  tab.store(:local, key, text, is_heard: false)
  tab.click("Draw on this one")
  expect tab.is_visible("Replace your own drawing?") and tab.stored(:local, key) == text
}

type Step = rename(u8) | tap_heart | take_gift | undo | redo
type Steps = List<Step> where it.size <= 8

// The model has a name for each welcome, and a list of steps that each say whose welcome it was.
test "each welcome keeps the name that it was last given, through any Undo and Redo" (
  steps: Steps,
) {
  set_time_limit(120s)
  address = "/#{link.write(Gift { name: "JO", picture: sample.first_drawing() }) else ""}"
  tab = open_hall()
  var names: List<Text> = [""], owners: List<Int> = [0], at = 0
  for step in [Step.rename(0), :take_gift] + steps + [:undo, :undo, :redo] {
    match step {
      :rename(number) => {
        names[owners[at]] = "AL {number}"
        tab.type("Who's coming home?", names[owners[at]])
      }
      :tap_heart | :take_gift => {
        owners.truncate(at + 1)
        owners.push(if step == :tap_heart { owners[at] } else { names.size })
        at += 1
        if step == :tap_heart {
          tab.click("Face 1 is family")
        } else {
          names.push("JO")
          tab.visit(address)
          tab.click("Draw on this one")
          tab.click("Replace")
        }
      }
      :undo => {
        at = max(at - 1, 0)
        tab.press_in("The traveler's walk", "ctrl+z")
      }
      :redo => {
        at = min(at + 1, owners.size - 1)
        tab.press_in("The traveler's walk", "ctrl+shift+z")
      }
    }

    expect tab.value("Who's coming home?") == names[owners[at]]
  }
}
