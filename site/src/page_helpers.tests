// Ways to work the page and read it back, for the tests of any subject.
import json
import test_tabs { BrowserTab, css, open_blank_tab, open_tab, role, wait }
import ./drawing { Drawing, Mark }
import ./figures { Figure, bow, dot, oval }
import ./geometry { Area, Point }
import ./helpers { couple }

pub const hall_picture = css("#hall")
pub const pad = css("#pad")
pub const chosen_tab = css("[role=tab][aria-selected=true]")
pub const greeters = css(".greeter")
pub const switch_notice = css("#hall .notice text")
pub const hold_switch = "Draw something to hold"

// Fewer frames make the waits quicker.
pub fn open_hall(address: Str = "/") -> BrowserTab {
  tab = open_tab(address)
  tab.set_frame_rate(10)
  tab
}

// Opens the page in a browser that has this drawing saved.
pub fn open_saved(picture: Drawing) -> BrowserTab {
  tab = open_blank_tab()
  tab.store(:local, "drawing", json.encode(picture))
  tab.visit("/")
  tab.set_frame_rate(10)
  tab
}

// Opens the couple, with the left in the close-up and this switch on.
pub fn switched_on(switch: Str) -> BrowserTab {
  tab = open_saved(couple())
  tab.click(role(:tab, "Face 1"))
  tab.click(switch)
  tab
}

// Saves a drawing as another tab would, and lets this one hear of it.
pub fn hear(tab: BrowserTab, picture: Drawing) {
  tab.store(:local, "drawing", json.encode(picture))
}

// The same, but this tab isn't told, as if it had been asleep.
pub fn miss(tab: BrowserTab, picture: Drawing) {
  tab.store(:local, "drawing", json.encode(picture), is_heard: false)
}

pub fn has_saved(tab: BrowserTab, picture: Drawing) -> Bool {
  tab.stored(:local, "drawing") == json.encode(picture)
}

// Copies the tab's link, and opens it in another.
pub fn open_link_from(tab: BrowserTab) -> BrowserTab {
  tab.click("Copy a link to send")
  open_hall("/#{(tab.copied() else "").cut('#').1 else ""}")
}

// The points of the one line that a selector finds, as the page shows them now.
pub fn line(tab: BrowserTab, selector: Str) -> List<Point> {
  text = tab.attribute(css(selector), "points") else panic("A line has points.")
  text.words().list().map(pair => {
    (x, y) = pair.cut(',')
    Point { x: x.to_int() else panic("bad x"), y: y?.to_int() else panic("bad y") }
  })
}

// Expects the face that a selector finds to be just these marks, at rest and in their own inks.
pub fn expect_as_drawn(tab: BrowserTab, selector: Str, marks: [Mark]) {
  expect tab.count(css("{selector} .mark")) == marks.size
  if marks.is_empty() { return }

  // The head is turned by nothing about its chin, and nothing else is done to it.
  (motion, chin) =
    (tab.attribute(css("{selector} .face"), "transform") else "").cut_text(" rotate(0 ")
  expect motion == "translate(0 0)" and not (chin else "(").has('(')
  expect tab.attribute(css("{selector} .cheeks"), "opacity") == "0"
  for i, mark in marks {
    shown = "{selector} .face > :nth-child({i + 1} of .mark)"
    expect line(tab, shown) == mark.stroke
    expect tab.attribute(css(shown), "stroke") == "{mark.ink.color}"
    if mark.correction is some(role) { expect tab.attribute(css(shown), "data-role") == role.name }
  }
}

// How much lower the middle of a face's mouth is than its corners.
pub fn smile_of(tab: BrowserTab, face: Int) -> Int {
  mouth = line(tab, "[data-face='{face}'] [data-role=mouth]")
  mouth[mouth.size / 2].y - (mouth[0].y + mouth[mouth.size - 1].y) / 2
}

// How far along the traveler is, in percent.
pub fn progress(tab: BrowserTab) -> Text? { tab.attribute("The traveler's walk", "aria-valuenow") }

// Puts the traveler at `x`, by a press on the floor, and lets the faces settle.
pub fn lead_to(tab: BrowserTab, x: F64) {
  tab.point_at(hall_picture, x, 2560.0)
  tab.pointer_down()
  tab.pointer_up()
  wait(2s)
}

// Draws a figure with the pointer. A curve's ends and every third place between are enough, and
// are quicker.
pub fn scribble(tab: BrowserTab, picture: Str, figure: Figure) {
  tab.point_at(picture, figure[0].x, figure[0].y)
  tab.pointer_down()
  for i in 1..figure.size {
    is_needed = figure.size < 10 or i % 3 == 0 or i == figure.size - 1
    if is_needed { tab.point_at(picture, figure[i].x, figure[i].y) }
  }

  tab.pointer_up()
}

pub fn draw_in_hall(tab: BrowserTab, drawn: [Figure]) {
  for figure in drawn { scribble(tab, hall_picture, figure) }
}

// Opens the page, clears the crowd and draws these figures.
pub fn hall_with(drawn: [Figure]) -> BrowserTab {
  tab = open_hall()
  tab.click("Clear the crowd")
  draw_in_hall(tab, drawn)
  tab
}

// Draws a head, two dots and a flat mouth.
pub fn scribble_face(tab: BrowserTab, picture: Str, x: F64, y: F64) {
  scribble(tab, picture, oval(x, y, 440.0, 480.0))
  scribble(tab, picture, dot(x - 80.0, y - 40.0))
  scribble(tab, picture, dot(x + 80.0, y - 40.0))
  scribble(tab, picture, bow(x, y + 120.0, 160.0, 0.0))
}

// The roles of a face's marks in the hall, in the order in which they were drawn.
pub fn roles_of(tab: BrowserTab, face: Int) -> Text {
  marks = "[data-face='{face}'] .mark"
  List
    .filled_by(tab.count(css(marks)), i => {
      tab.attribute(css("{marks}:nth-of-type({i + 1})"), "data-role") else "none"
    })
    .join(" ")
}

// Everyone's roles, in the order in which they became people.
pub fn people(tab: BrowserTab) -> List<Text> {
  List.filled_by(tab.count(greeters), i => roles_of(tab, i + 1))
}

// A selector for one of a face's marks in the hall, counting from 1.
pub fn mark_at(face: Int, number: Int) -> Text {
  "[data-face='{face}'] .mark:nth-of-type({number})"
}

// The middle of someone's head, in the hall.
pub fn head_at(tab: BrowserTab, face: Int) -> (Int, Int) {
  middle = Area.around(line(tab, mark_at(face, 1))).center().rounded()
  (middle.x, middle.y)
}

// Gives a role to one of the marks in the close-up, counting from 1.
pub fn set_role(tab: BrowserTab, number: Int, label: Str) {
  tab.click(css(".chip:nth-of-type({number})"))
  tab.click(css(".role", text: label))
}

// The lines of what someone holds in the hall, in the order in which they were drawn.
pub fn held_lines(tab: BrowserTab, face: Int) -> List<List<Point>> {
  marks = "#hall [data-holder='{face}'] .mark[data-role=held]"
  List.filled_by(tab.count(css(marks)), i => line(tab, "{marks}:nth-of-type({i + 1})"))
}

// The roles of the marks in the close-up, in the order in which they were drawn.
pub fn chips(tab: BrowserTab) -> Text { tab.texts(css(".chip")).join(" ") }

// The part of the hall that the close-up shows.
pub fn shown_in_pad(tab: BrowserTab) -> Area {
  box = (tab.attribute(pad, "viewBox") else "").words().list().filter_map(it => it.to_float())
  Area { left: box[0], top: box[1], right: box[0] + box[2], bottom: box[1] + box[3] }
}

// `to_whom` is as in "Face 2, to wear".
pub fn give(tab: BrowserTab, to_whom: Str) {
  tab.click("Give to")
  tab.click("Give to {to_whom}")
}
