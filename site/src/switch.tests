// Drawing something to hold, and what that switch shares with "Move".
import test_tabs { BrowserTab, css, role, wait }
import ./drawing { Drawing }
import ./figures { dot, lines }
import ./helpers { couple, couple_with_left_replaced, hold, placard, smiley, smiley_roles }
import ./link { Gift }
import ./page_helpers {
  chips, draw_in_hall, hear, held_lines, hold_switch, line, open_link_from, open_saved, pad, people,
  scribble, shown_in_pad, switched_on,
}
import ./sample

with test_tabs

const notice = css("#hall .notice text")
const holder = "Head Eye Eye Mouth Held Held Held Held Held"

fn heart_places(tab: BrowserTab) -> List<Text?> {
  List.filled_by(tab.count(css(".badge-heart")), i => {
    tab.attribute("Face {i + 1} is family", "transform")
  })
}

test "a placard that's drawn with the switch on is held, through a reload, a link and an Undo" {
  set_time_limit(120s)
  tab = switched_on(hold_switch)
  hearts = heart_places(tab)
  expect tab.texts(notice) == ["Drawing something for Face 1 to hold"]
  draw_in_hall(tab, placard)
  expect people(tab) == [smiley_roles, smiley_roles]
    and heart_places(tab) == hearts
    and chips(tab) == holder

  drawn = held_lines(tab, 1)
  for expression in ["Blink", "Glance", "Worry", "Delight"] {
    tab.click(expression)
    wait(300ms)
    expect List.filled_by(5, i => line(tab, "#pad .held > :nth-child({i + 1} of .mark)")) == drawn
    expect tab.count(css("#pad .face [data-role=held]")) == 0
  }

  tab.reload()
  tab.click(role(:tab, "Face 1"))
  expect not tab.is_checked(hold_switch) and tab.count(notice) == 0
  expect people(tab) == [smiley_roles, smiley_roles]
    and heart_places(tab) == hearts
    and chips(tab) == holder

  tab.click("Erase this face")
  expect tab.count(css(":is(.greeter, #hall .held) .mark")) == 4
  tab.click("Undo")
  expect chips(tab) == holder

  gift = open_link_from(tab)
  expect people(gift) == [smiley_roles, smiley_roles] and heart_places(gift) == hearts
  expect held_lines(gift, 1) == drawn
}

test "with the switch on, strokes and taps on another face, and in the close-up, are held too" {
  set_time_limit(120s)
  tab = switched_on(hold_switch)
  draw_in_hall(tab, [dot(3000.0, 930.0), lines([(2900.0, 780.0), (3100.0, 780.0)])])
  shown = shown_in_pad(tab)
  scribble(tab, pad, dot(shown.right - 2.0, 900.0))
  expect chips(tab) == "Head Eye Eye Mouth Held Held Held"
    and people(tab) == [smiley_roles, smiley_roles]
  expect shown_in_pad(tab) == shown and tab.is_checked(hold_switch)
  tab.click("Undo")
  expect chips(tab) == "Head Eye Eye Mouth Held Held" and tab.is_checked(hold_switch)
}

test "a face that's drawn over a placard is a third person, in front of it" {
  set_time_limit(120s)
  tab = switched_on(hold_switch)
  draw_in_hall(tab, placard)
  tab.click(hold_switch)
  draw_in_hall(tab, smiley(2100.0, 700.0, 130.0))
  expect people(tab) == [smiley_roles, smiley_roles, smiley_roles] and held_lines(tab, 1).size == 5
  expect tab.count(css("[data-holder='1'] ~ [data-face='3']")) == 1
}

test "a banner can be added to" {
  var picture = couple()
  hold(edit picture, 3, placard[..1])
  tab = open_saved(picture)
  tab.click(role(:tab, "Banner 1"))
  tab.click("Pick")
  tab.click(hold_switch)
  expect tab.texts(notice) == ["Adding to Banner 1"]
  scribble(tab, pad, placard[1])
  expect held_lines(tab, 3).size == 2 and people(tab) == [smiley_roles, smiley_roles]
}

type WayOut =
  | choose_another
  | add_a_face
  | erase_them
  | clear_the_crowd
  | open_a_gift
  | replace_them_elsewhere

test "a switch goes off when its person leaves the close-up, and stays off when they're back" {
  either = each(hold_switch, "Move")
  tab = switched_on(either)
  expect tab.count(notice) == 1
  match each(WayOut.all) {
    :choose_another => tab.click(role(:tab, "Face 2"))
    :add_a_face => tab.click("Add a face")
    :erase_them => for label in ["Erase this face", "Undo"] { tab.click(label) }
    :clear_the_crowd => for label in ["Clear the crowd", "Undo"] { tab.click(label) }
    :open_a_gift => {
      tab.visit("/#{link.write(Gift { name: "", picture: couple() }) else ""}")
      expect tab.count(notice) == 0
      tab.click("Go to my own")
    }
    :replace_them_elsewhere => hear(tab, couple_with_left_replaced())
  }

  expect tab.count(notice) == 0
  tab.click(role(:tab, "Face 1"))
  expect not tab.is_checked(either)
}

test "turning either switch on turns the other off" {
  tab = switched_on(hold_switch)
  tab.click("Move")
  expect tab.is_checked("Move") and not tab.is_checked(hold_switch)
  expect tab.texts(notice) == ["Moving Face 1: drag behind the barrier"]
    and tab.is_visible("for Face 1")
  tab.click(hold_switch)
  expect tab.is_checked(hold_switch) and not tab.is_checked("Move")
  expect tab.texts(notice) == ["Drawing something for Face 1 to hold"]
}

test "a switch stays on through the Undo of a move" {
  tab = switched_on("Move")
  tab.press_in("Move", "right")
  tab.click(hold_switch)
  tab.click("Undo")
  expect tab.is_checked(hold_switch)
}

test "the traveler has no switch to turn on" {
  tab = open_saved(sample.first_drawing())
  tab.click(role(:tab, "The traveler"))
  expect tab.is_disabled(hold_switch) and tab.is_disabled("Move")
}
