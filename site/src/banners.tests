// Marks that are set to Held, in the hall and in the close-up.
import test_tabs { css, role, wait }
import ./drawing
import ./figures { dot, oval }
import ./helpers { couple, draw, hold, placard }
import ./page_helpers {
  chips, held_lines, open_saved, pad, roles_of, scribble, set_role, shown_in_pad,
}
import ./sample

with test_tabs

const hearts = css(".badge-heart")
const bodies = css(".collar")

fn with_oval() -> drawing.Drawing {
  var picture = couple()
  draw(edit picture, [oval(2250.0, 900.0, 2400.0, 900.0)])
  picture
}

test "an oval round both heads that's set to Held is a banner, unfilled and still" {
  tab = open_saved(with_oval())
  tab.click("Face 2 is family")
  expect tab.count(bodies) == 3 and tab.count(hearts) == 3
  tab.click(role(:tab, "Face 2"))
  set_role(tab, 1, "Held")
  expect tab.count(bodies) == 2 and tab.count(hearts) == 2
  expect tab.count(css("#hall .held .paper")) == 0 and not tab.is_visible("Family")

  for _ in 0..4 {
    for _ in 0..4 { tab.press_in("The traveler's walk", "right") }
    wait(1s)
    expect tab.attribute(css("[data-holder='3']"), "transform") == "translate(0 0) rotate(0 0 0)"
    expect held_lines(tab, 3) == [with_oval().marks[8].stroke]
  }

  expect tab.texts(css("#news")) == ["Nobody here is family yet. Tap a heart on the barrier."]
  tab.click(role(:tab, "Face 1"))
  tab.click(role(:tab, "Banner 1"))
  expect chips(tab) == "Held" and tab.count(css("#pad .mark")) == 1
  expect tab.count(css("[role=tab][aria-selected=true] .mark")) == 1
}

test "a banner can be made a person again, erased, or cleared with the crowd" {
  var picture = with_oval()
  picture.apply(:correct(9, :held))
  tab = open_saved(picture)
  tab.click(role(:tab, "Banner 1"))
  tab.click("Mark 1: Held, set by you")
  tab.click("Let the page guess")
  expect roles_of(tab, 3) == "extra" and tab.count(hearts) == 3  // It's too thin for a head.
  tab.click("Undo")
  tab.click("Erase this face")
  expect held_lines(tab, 3).is_empty() and tab.count(hearts) == 2
  tab.click("Undo")

  for _ in 0..2 {
    tab.click(role(:tab, "Face 1"))
    tab.click("Erase this face")
  }

  expect held_lines(tab, 3).size == 1
  tab.click("Clear the crowd")
  expect held_lines(tab, 3).is_empty() and tab.is_disabled("Clear the crowd")
}

fn with_placard() -> drawing.Drawing {
  var picture = couple()
  hold(edit picture, 1, placard)
  picture
}

test "the close-up takes in what someone holds, so that it can be picked" {
  tab = open_saved(with_placard())
  tab.click(role(:tab, "Face 1"))
  shown = shown_in_pad(tab)
  expect with_placard()
    .marks_of(1)
    .all(it => it.stroke.all(point => shown.contains(point.vector())))

  tab.click("Pick")
  scribble(tab, pad, dot(2240.0, 700.0))
  expect tab.attribute("Mark 8: Held, set by you", "aria-pressed") == "true"
  expect tab.count(css("#pad .held .highlight.picked")) == 1
  expect tab.count(css("#pad .paper ~ .face ~ .mark[data-role=held]")) == 5
}

test "a face that takes the place of someone who held something stands where they did" {
  tab = open_saved(with_placard())
  tab.click(role(:tab, "Face 1"))
  tab.click("Erase this face")
  expect shown_in_pad(tab).center().x.is_near(1500.0, 5.0)
}

test "what's held is painted over every body and under every face, with its paper first" {
  tab = open_saved(with_placard())
  expect tab.count(css("#hall .held ~ .greeter")) == 2
  expect tab.count(css("#hall .held ~ :not(.traveler) :is(.collar, .arm, .hand)")) == 0
  expect tab.count(css("#hall .held > .paper ~ .mark")) == 5
}

test "no mark of the traveler's can be set to Held" {
  tab = open_saved(sample.first_drawing())
  tab.click("Mark 1: Head")
  expect tab.is_enabled(css(".role", text: "Held"))
  tab.click(role(:tab, "The traveler"))
  tab.click("Mark 1: Head")
  expect tab.is_disabled(css(".role", text: "Held"))
}
