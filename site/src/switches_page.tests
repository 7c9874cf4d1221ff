// What the switches "Draw something to hold" and "Move" have in common.
import test_tabs { role }
import ./drawing { Drawing }
import ./helpers { couple, couple_with_left_replaced, hold }
import ./link { Gift }
import ./page_helpers { hear, hold_switch, open_saved, switch_notice, switched_on }
import ./sample

with test_tabs

type WayOut =
  | choose_another
  | add_a_face
  | erase_them
  | clear_the_crowd
  | open_a_gift
  | replace_them_elsewhere

test "a switch goes off when its person leaves the close-up, and stays off when they're back" {
  either = each(hold_switch, "Move")
  tab = switched_on(either)
  expect tab.count(switch_notice) == 1
  match each(WayOut.all) {
    :choose_another => tab.click(role(:tab, "Face 2"))
    :add_a_face => tab.click("Add a face")
    :erase_them => for label in ["Erase this face", "Undo"] { tab.click(label) }
    :clear_the_crowd => for label in ["Clear the crowd", "Undo"] { tab.click(label) }
    :open_a_gift => {
      tab.visit("/#{link.write(Gift { name: "", picture: couple() }) else ""}")
      expect tab.count(switch_notice) == 0
      tab.click("Go to my own")
    }
    :replace_them_elsewhere => hear(tab, couple_with_left_replaced())
  }

  expect tab.count(switch_notice) == 0
  tab.click(role(:tab, "Face 1"))
  expect not tab.is_checked(either)
}

test "turning either switch on turns the other off" {
  tab = switched_on(hold_switch)
  tab.click("Move")
  expect tab.is_checked("Move") and not tab.is_checked(hold_switch)
  expect tab.texts(switch_notice) == ["Moving Face 1: drag behind the barrier"]
    and tab.is_visible("for Face 1")
  tab.click(hold_switch)
  expect tab.is_checked(hold_switch) and not tab.is_checked("Move")
  expect tab.texts(switch_notice) == ["Drawing something for Face 1 to hold"]
}

test "a switch stays on through the Undo of a move" {
  tab = switched_on("Move")
  tab.press_in("Move", "right")
  tab.click(hold_switch)
  tab.click("Undo")
  expect tab.is_checked(hold_switch)
}

test "the traveler has no switch to turn on" {
  tab = open_saved(sample.first_drawing())
  tab.click(role(:tab, "The traveler"))
  expect tab.is_disabled(hold_switch) and tab.is_disabled("Move")
}
