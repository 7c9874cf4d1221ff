// Things to hold, and banners, as the page shows them.
import test_tabs { BrowserTab, css, role, wait }
import ./drawing { Drawing }
import ./figures { dot, lines, oval }
import ./helpers { couple, draw, hold, placard, smiley, smiley_roles }
import ./page_helpers {
  chips, draw_in_hall, held_lines, hold_switch, line, open_link_from, open_saved, pad, people,
  roles_of, scribble, set_role, shown_in_pad, switch_notice, switched_on,
}
import ./sample

with test_tabs

const hearts = css(".badge-heart")
const bodies = css(".collar")

fn with_oval() -> Drawing {
  var picture = couple()
  draw(edit picture, [oval(2250.0, 900.0, 2400.0, 900.0)])
  picture
}

test "an oval round both heads that's set to Held is a banner, unfilled and still" {
  tab = open_saved(with_oval())
  tab.click("Face 2 is family")
  expect tab.count(bodies) == 3 and tab.count(hearts) == 3
  tab.click(role(:tab, "Face 2"))
  set_role(tab, 1, "Held")
  expect tab.count(bodies) == 2 and tab.count(hearts) == 2
  expect tab.count(css("#hall .held .paper")) == 0 and not tab.is_visible("Family")

  for _ in 0..4 {
    for _ in 0..4 { tab.press_in("The traveler's walk", "right") }
    wait(1s)
    expect tab.attribute(css("[data-holder='3']"), "transform") == "translate(0 0) rotate(0 0 0)"
    expect held_lines(tab, 3) == [with_oval().marks[8].stroke]
  }

  expect tab.texts(css("#news")) == ["Nobody here is family yet. Tap a heart on the barrier."]
  tab.click(role(:tab, "Face 1"))
  tab.click(role(:tab, "Banner 1"))
  expect chips(tab) == "Held" and tab.count(css("#pad .mark")) == 1
  expect tab.count(css("[role=tab][aria-selected=true] .mark")) == 1
}

test "a banner can be made a person again, erased, or cleared with the crowd" {
  var picture = with_oval()
  picture.apply(:correct(9, :held))
  tab = open_saved(picture)
  tab.click(role(:tab, "Banner 1"))
  tab.click("Mark 1: Held, set by you")
  tab.click("Let the page guess")
  expect roles_of(tab, 3) == "extra" and tab.count(hearts) == 3  // It's too thin for a head.
  tab.click("Undo")
  tab.click("Erase this face")
  expect held_lines(tab, 3).is_empty() and tab.count(hearts) == 2
  tab.click("Undo")

  for _ in 0..2 {
    tab.click(role(:tab, "Face 1"))
    tab.click("Erase this face")
  }

  expect held_lines(tab, 3).size == 1
  tab.click("Clear the crowd")
  expect held_lines(tab, 3).is_empty() and tab.is_disabled("Clear the crowd")
}

fn with_placard() -> Drawing {
  var picture = couple()
  hold(edit picture, 1, placard)
  picture
}

test "the close-up takes in what someone holds, so that it can be picked" {
  tab = open_saved(with_placard())
  tab.click(role(:tab, "Face 1"))
  shown = shown_in_pad(tab)
  expect with_placard()
    .marks_of(1)
    .all(it => it.stroke.all(point => shown.contains(point.vector())))

  tab.click("Pick")
  scribble(tab, pad, dot(2240.0, 700.0))
  expect tab.attribute("Mark 8: Held, set by you", "aria-pressed") == "true"
  expect tab.count(css("#pad .held .highlight.picked")) == 1
  expect tab.count(css("#pad .paper ~ .face ~ .mark[data-role=held]")) == 5
}

test "a face that takes the place of someone who held something stands where they did" {
  tab = open_saved(with_placard())
  tab.click(role(:tab, "Face 1"))
  tab.click("Erase this face")
  expect shown_in_pad(tab).center().x.is_near(1500.0, 5.0)
}

test "what's held is painted over every body and under every face, with its paper first" {
  tab = open_saved(with_placard())
  expect tab.count(css("#hall .held ~ .greeter")) == 2
  expect tab.count(css("#hall .held ~ :not(.traveler) :is(.collar, .arm, .hand)")) == 0
  expect tab.count(css("#hall .held > .paper ~ .mark")) == 5
}

test "no mark of the traveler's can be set to Held" {
  tab = open_saved(sample.first_drawing())
  tab.click("Mark 1: Head")
  expect tab.is_enabled(css(".role", text: "Held"))
  tab.click(role(:tab, "The traveler"))
  tab.click("Mark 1: Head")
  expect tab.is_disabled(css(".role", text: "Held"))
}

const holder = "Head Eye Eye Mouth Held Held Held Held Held"

fn heart_places(tab: BrowserTab) -> List<Text?> {
  List.filled_by(tab.count(css(".badge-heart")), i => {
    tab.attribute("Face {i + 1} is family", "transform")
  })
}

test "a placard that's drawn with the switch on is held, through a reload, a link and an Undo" {
  set_time_limit(120s)
  tab = switched_on(hold_switch)
  places = heart_places(tab)
  expect tab.texts(switch_notice) == ["Drawing something for Face 1 to hold"]
  draw_in_hall(tab, placard)
  expect people(tab) == [smiley_roles, smiley_roles]
    and heart_places(tab) == places
    and chips(tab) == holder

  drawn = held_lines(tab, 1)
  for expression in ["Blink", "Glance", "Worry", "Delight"] {
    tab.click(expression)
    wait(300ms)
    expect List.filled_by(5, i => line(tab, "#pad .held > :nth-child({i + 1} of .mark)")) == drawn
    expect tab.count(css("#pad .face [data-role=held]")) == 0
  }

  tab.reload()
  tab.click(role(:tab, "Face 1"))
  expect not tab.is_checked(hold_switch) and tab.count(switch_notice) == 0
  expect people(tab) == [smiley_roles, smiley_roles]
    and heart_places(tab) == places
    and chips(tab) == holder

  tab.click("Erase this face")
  expect tab.count(css(":is(.greeter, #hall .held) .mark")) == 4
  tab.click("Undo")
  expect chips(tab) == holder

  gift = open_link_from(tab)
  expect people(gift) == [smiley_roles, smiley_roles] and heart_places(gift) == places
  expect held_lines(gift, 1) == drawn
}

test "with the switch on, strokes and taps on another face, and in the close-up, are held too" {
  set_time_limit(120s)
  tab = switched_on(hold_switch)
  draw_in_hall(tab, [dot(3000.0, 930.0), lines([(2900.0, 780.0), (3100.0, 780.0)])])
  shown = shown_in_pad(tab)
  scribble(tab, pad, dot(shown.right - 2.0, 900.0))
  expect chips(tab) == "Head Eye Eye Mouth Held Held Held"
    and people(tab) == [smiley_roles, smiley_roles]
  expect shown_in_pad(tab) == shown and tab.is_checked(hold_switch)
  tab.click("Undo")
  expect chips(tab) == "Head Eye Eye Mouth Held Held" and tab.is_checked(hold_switch)
}

test "a face that's drawn over a placard is a third person, in front of it" {
  set_time_limit(120s)
  tab = switched_on(hold_switch)
  draw_in_hall(tab, placard)
  tab.click(hold_switch)
  draw_in_hall(tab, smiley(2100.0, 700.0, 130.0))
  expect people(tab) == [smiley_roles, smiley_roles, smiley_roles] and held_lines(tab, 1).size == 5
  expect tab.count(css("[data-holder='1'] ~ [data-face='3']")) == 1
}

test "a banner can be added to" {
  var picture = couple()
  hold(edit picture, 3, placard[..1])
  tab = open_saved(picture)
  tab.click(role(:tab, "Banner 1"))
  tab.click("Pick")
  tab.click(hold_switch)
  expect tab.texts(switch_notice) == ["Adding to Banner 1"]
  scribble(tab, pad, placard[1])
  expect held_lines(tab, 3).size == 2 and people(tab) == [smiley_roles, smiley_roles]
}
