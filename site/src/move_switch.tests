// Moving someone, on the page.
import json
import test_tabs { BrowserTab, css, role }
import ./drawing { Drawing }
import ./figures { dot, lines }
import ./geometry { Area, Point }
import ./helpers { couple, hold, placard }
import ./page_helpers { chips, line, mark_at, open_saved, people, progress, scribble, shown_in_pad }

with test_tabs

const plain = "head eye eye mouth"

// The left is family, and so is in the close-up.
fn family() -> Drawing {
  var picture = couple()
  picture.apply(:set_family(1, true))
  picture
}

fn moving(picture: Drawing) -> BrowserTab {
  tab = open_saved(picture)
  tab.click("Move")
  tab
}

// The middle of someone's head, in the hall.
fn place(tab: BrowserTab, face: Int) -> (Int, Int) {
  middle = Area.around(line(tab, mark_at(face, 1))).center().rounded()
  (middle.x, middle.y)
}

test "by the keyboard alone, each arrow moves them 50, as one step" {
  tab = open_saved(family())
  tab.press_in("Move", "right")
  expect place(tab, 1) == (1500, 900)

  for key in ["space", "right", "right", "up"] { tab.press(key) }
  expect place(tab, 1) == (1600, 850) and progress(tab) == "0" and tab.is_checked("Move")
  tab.press("ctrl+z")
  expect place(tab, 1) == (1600, 900)
  for key in ["left", "down"] { tab.press(key) }
  expect place(tab, 1) == (1550, 950)

  tab.press_in("Hold still", "right")
  expect place(tab, 1) == (1550, 950) and place(tab, 2) == (3000, 900)
}

test "a key press is cut short at the edge, and is then no step for Undo" {
  var picture = family()
  picture.apply(:shift(1, Point { x: -580 }))
  tab = moving(picture)
  for _ in 0..3 { tab.press_in("Move", "left") }
  expect place(tab, 1) == (900, 900)
  tab.click("Undo")
  expect place(tab, 1) == (920, 900) and tab.is_disabled("Undo")
}

test "the close-up follows each move, Undo and Redo, with or without something held" {
  var picture = family()
  if each(false, true) { hold(edit picture, 1, placard) }
  tab = moving(picture)
  before = shown_in_pad(tab)
  steps = [("right", 50), ("right", 100), ("ctrl+z", 50), ("ctrl+z", 0), ("ctrl+shift+z", 50)]
  for (key, x) in steps {
    tab.press_in("Move", key)
    shown = shown_in_pad(tab)
    expect shown.left.is_near(before.left + F64(x), 0.01) and shown.top.is_near(before.top, 0.01)
    expect shown.width().is_near(before.width(), 0.01)
  }
}

test "with the switch on, a stroke in the close-up is drawn, where they now are" {
  tab = moving(family())
  for _ in 0..4 { tab.press_in("Move", "right") }
  scribble(tab, css("#pad"), lines([(1700.0, 890.0), (1700.0, 940.0)]))
  expect chips(tab) == "Head Eye Eye Mouth Nose" and tab.is_checked("Move")
  expect place(tab, 1) == (1700, 900)
}

fn miss(tab: BrowserTab, change: drawing.Edit) {
  var elsewhere = family()
  elsewhere.apply(change)
  tab.store(:local, "drawing", json.encode(elsewhere), is_heard: false)
}

test "a tab that missed a change to someone doesn't move them, but can move anyone else" {
  (face, x) = each((1, 1500), (2, 1550))
  tab = moving(family())
  miss(tab, :shift(face, Point { y: 100 }))
  tab.press_in("Move", "right")
  expect place(tab, 1).0 == x and place(tab, face).1 == 1000
  expect tab.is_visible("Another tab has changed this, so nothing was done.") == (face == 1)
}

test "a stroke for someone whom another tab has moved goes with them" {
  tab = moving(family())
  miss(tab, :shift(1, Point { x: 600 }))
  scribble(tab, css("#pad"), lines([(1500.0, 890.0), (1500.0, 940.0)]))
  expect people(tab) == ["{plain} nose", plain] and tab.is_checked("Move")
}
