import test_tabs { BrowserTab, becomes_true, css, wait }
import ./drawing { traveler }
import ./geometry { Area }
import ./page_helpers { expect_as_drawn, hall_picture, line, open_hall }
import ./sample

with test_tabs

// In the first crowd, faces 1 to 4 stand at 1020, 1680, 2340 and 3000, and 2 and 3 are family.

// Each press is 200 further from the doors, which are at 340.
fn walk(tab: BrowserTab, presses: Size) {
  for _ in 0..presses { tab.press_in("The traveler's walk", "right") }
  wait(2s)
}

fn expect_everyone_as_drawn(tab: BrowserTab) {
  marks = sample.first_drawing().marks
  expect_as_drawn(tab, ".traveler", marks.filter(mark => mark.face == traveler))
  for face in 1..=4 {
    expect_as_drawn(tab, "[data-face='{face}']", marks.filter(mark => mark.face == face))
  }
}

const traveler_mouth = ".traveler [data-role=mouth]"

test "holding still rests the traveler too, wherever they are, until it's switched off" {
  tab = open_hall()
  walk(tab, each(0, 2, 8, 17))
  acting = line(tab, traveler_mouth)
  tab.click("Hold still")
  wait(1s)
  expect_everyone_as_drawn(tab)
  expect line(tab, traveler_mouth) != acting

  tab.click("Hold still")
  expect becomes_true(2s, () => line(tab, traveler_mouth) == acting)
}

test "nobody blinks, looks or smiles while the traveler strolls past faces that are held still" {
  tab = open_hall()
  tab.click("Hold still")
  wait(1s)
  eyes = [".traveler", "[data-face='1']", "[data-face='2']"].map(it => "{it} .mark:nth-of-type(2)")
  drawn = eyes.map(eye => line(tab, eye))
  tab.click("Walk them in")
  for _ in 0..100 {
    wait(100ms)
    expect eyes.map(eye => line(tab, eye)) == drawn
  }

  expect_everyone_as_drawn(tab)
}

test "everyone rests under the pen, and for a moment after it lifts" {
  set_time_limit(120s)
  tab = open_hall()
  walk(tab, 8)
  tab.point_at(hall_picture, 3700.0, 500.0)
  tab.pointer_down()
  wait(2s)
  expect_everyone_as_drawn(tab)
  drawn = line(tab, traveler_mouth)
  tab.pointer_up()
  wait(500ms)
  expect line(tab, traveler_mouth) == drawn
  expect becomes_true(2s, () => line(tab, traveler_mouth) != drawn)
}

test "each face looks from its own place, and smiles by its own heart" {
  tab = open_hall()
  (presses, sides, smiles) = each(
    (1, "- - - -", "0 0 0 0"),
    (5, "+ - - -", "0 1 0 0"),
    (8, "+ + - -", "0 1 1 0"),
    (12, "+ + + -", "0 1 1 0"),
    (17, "+ + + +", "0 1 1 0"),
  )

  noses = [1, 2, 3, 4].map(face => "[data-face='{face}'] [data-role=nose]")
  tab.click("Hold still")
  wait(1s)
  drawn = noses.map(nose => Area.around(line(tab, nose)).left)
  tab.click("Hold still")
  walk(tab, presses)
  looks = List.filled_by(4, i => Area.around(line(tab, noses[i])).left - drawn[i])
  expect looks.map(by => if by < -10.0 { "-" } else if by > 10.0 { "+" } else { "0" }).join(" ")
    == sides
  expect [1, 2, 3, 4]
      .filter_map(face => tab.attribute(css("[data-face='{face}'] .cheeks"), "opacity"))
      .join(" ")
    == smiles
}

test "the traveler looks to the nearest of the family who have found them" {
  tab = open_hall()
  (presses, side) = each((5, 1.0), (8, -1.0), (9, 1.0), (12, -1.0))
  drawn = Area.around(sample.first_drawing().marks_of(traveler)[5].stroke).left
  walk(tab, presses)
  expect side * (Area.around(line(tab, ".traveler [data-role=nose]")).left - drawn) > 10.0
}

test "a traveler who reaches the far end with no family to meet them is worried" {
  tab = open_hall()
  for face in [2, 3] { tab.click("Face {face} is family") }
  walk(tab, 17)
  mouth = line(tab, traveler_mouth)
  expect mouth[mouth.size / 2].y < (mouth[0].y + mouth[mouth.size - 1].y) / 2 - 15
}

test "holding still ends an expression that's being tried in the close-up" {
  tab = open_hall()
  tab.click("Delight")
  wait(1s)
  tab.click("Hold still")
  wait(1s)
  expect_as_drawn(tab, "#pad", sample.first_drawing().marks.filter(mark => mark.face == 2))

  // One can still be asked for, and the hall stays at rest.
  tab.click("Delight")
  wait(1s)
  expect tab.attribute(css("#pad .cheeks"), "opacity") == "1"
  expect_everyone_as_drawn(tab)
}
