import test_tabs { BrowserTab, css, open_tab, wait }
import ./geometry { Point }

pub const hall_picture = css("#hall")

// Fewer frames make the waits quicker.
pub fn open_hall(address: Str = "/") -> BrowserTab {
  tab = open_tab(address)
  tab.set_frame_rate(10)
  tab
}

// The points of the one line that a selector finds, as the page shows them now.
pub fn line(tab: BrowserTab, selector: Str) -> List<Point> {
  text = tab.attribute(css(selector), "points") else panic("A line has points.")
  text.words().list().map(pair => {
    (x, y) = pair.cut(',')
    Point { x: x.to_int() else panic("bad x"), y: y?.to_int() else panic("bad y") }
  })
}

// How much lower the middle of a face's mouth is than its corners.
pub fn smile_of(tab: BrowserTab, face: Int) -> Int {
  mouth = line(tab, "[data-face='{face}'] [data-role=mouth]")
  mouth[mouth.size / 2].y - (mouth[0].y + mouth[mouth.size - 1].y) / 2
}

// How far along the traveler is, in percent.
pub fn progress(tab: BrowserTab) -> Text? { tab.attribute("The traveler's walk", "aria-valuenow") }

// Puts the traveler at `x`, by a press on the floor, and lets the faces settle.
pub fn lead_to(tab: BrowserTab, x: F64) {
  tab.point_at(hall_picture, x, 2560.0)
  tab.pointer_down()
  tab.pointer_up()
  wait(2s)
}
