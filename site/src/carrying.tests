import test_tabs { BrowserTab, css, role, wait }
import ./figures { lines }
import ./helpers { circle, couple, hold, load_from, marks_from, placard, smiley }
import ./page_helpers { chips, draw_in_hall, held_lines, hold_switch, open_saved, people }

const left = Area.centered(Vector { x: 1500.0, y: 900.0 }, 400.0, 400.0)

test "the nearer hand grips what an arm can reach, and nothing else" {
  expect load_from(placard).grip == Grip { side: 1, place: Vector { x: 1800.0, y: 900.0 } }
  expect load_from([lines([(1150.0, 500.0), (1150.0, 1300.0)])]).grip?.side == -1
  expect load_from([circle(2300.0, 600.0, 200.0)]).grip is none
}

test "a sign on the chest is gripped by its edge, and not behind its lettering" {
  sign = [circle(1500.0, 1350.0, 215.0), lines([(1440.0, 1400.0), (1440.0, 1500.0)])]
  place = load_from(sign).grip?.place else panic("It's in reach.")
  expect place.distance_to(Vector { x: 1500.0, y: 1350.0 }).is_near(215.0, 2.0)
}

test "a sign of four strokes is gripped by its edge too" {
  corners = [(1800.0, 1000.0), (2400.0, 1000.0), (2400.0, 1500.0), (1800.0, 1500.0)]
  sides = List.filled_by(4, i => lines([corners[i], corners[(i + 1) % 4]]))
  expect load_from(sides + [lines([(1890.0, 1100.0), (1890.0, 1400.0)])]).grip?.place.x == 1800.0
}

test "a load of any size stays in view, in one piece and in hand, however it's waved" (
  corners: [(u8, u8); 2],
  pose: Pose,
) {
  drawn = corners.map(((x, y)) => (4000.0 * F64(x) / 255.0, 1580.0 * F64(y) / 255.0))
  marks = marks_from([lines(drawn)])
  (area, grip) = (Area.around(marks[0].stroke), grip_on(marks, [], left))
  carry = carry_of(area, grip, left, pose)
  seen = Area { left: 0.0, top: 0.0, right: 4000.0, bottom: 1580.0 }.joined(area).grown(0.01)
  expect area.corners().all(corner => seen.contains(carry.moved(corner)))

  for one in area.corners() {
    for other in area.corners() {
      expect carry.moved(one).distance_to(carry.moved(other)).is_near(one.distance_to(other), 0.01)
    }
  }

  if grip is some(it) {
    arms = arms_of(Build.of(left, pose), grip, carry, pose)
    expect arms.any(arm => arm.hand.distance_to(carry.moved(it.place)) < 1.0)
  }
}

test "a balloon that's against the ceiling and the far wall is still waved" {
  area = Area { left: 3600.0, top: 0.0, right: 4000.0, bottom: each(900.0, 1700.0) }
  tops = [-500, 500].map(tilt => {
    carry_of(area, none, left, Pose { delight: full, tilt }).moved(Vector { x: 3800.0 })
  })

  expect tops[1].x - tops[0].x > 30.0
}

test "a sign on the chest is raised, but not behind the face" {
  (top, lift, raised) = each((1120.0, 0, 60.0), (1120.0, full, 130.0), (1300.0, full, 150.0))
  area = Area { left: 1300.0, top, right: 1700.0, bottom: 1500.0 }
  expect carry_of(area, none, left, Pose { delight: full, lift }).shift.y.is_near(-raised, 0.01)
}

// The shift to the right, the shift down, and the turn in degrees.
fn motion_of(tab: BrowserTab, face: Int) -> List<F64> {
  text = tab.attribute(css("[data-holder='{face}']"), "transform") else ""
  numbers = text.replace("(", " ").replace(")", " ").words().list().filter_map(it => it.to_float())
  numbers[..3]
}

const balloon = smiley(3550.0, 550.0, 130.0) + [lines([(3550.0, 680.0), (3300.0, 1300.0)])]

test "family raise and wave a placard, and a stranger's balloon stays as it was drawn"
    with test_tabs {
  set_time_limit(120s)
  var picture = couple()
  hold(edit picture, 1, placard)
  tab = open_saved(picture)
  tab.click(role(:tab, "Face 1"))
  tab.click(hold_switch)
  tab.click(role(:tab, "Face 2"))
  expect not tab.is_checked(hold_switch)
  tab.click(hold_switch)
  draw_in_hall(tab, balloon)
  expect people(tab).size == 2 and chips(tab) == "Head Eye Eye Mouth Held Held Held Held Held"

  drawn = [1, 2].map(face => held_lines(tab, face))
  expect drawn[0] == picture.marks[8..].map(it => it.stroke)
  tab.click("Face 1 is family")
  tab.click("Walk them in")
  var motions = List<List<F64>>()
  for _ in 0..16 {
    wait(500ms)
    expect [1, 2].map(face => held_lines(tab, face)) == drawn
      and motion_of(tab, 2) == [0.0, 0.0, 0.0]
    motions.push(motion_of(tab, 1))
  }

  expect motions[8..].all(it => it[1] < -100.0)
  expect motions[8..].any(it => it[2] > 3.0) and motions[8..].any(it => it[2] < -3.0)
  for face in [1, 2] {
    hands = tab.bounding_boxes(css("[data-wearer='{face}'] circle"))
    expect hands.count(it => it.overlaps(tab.bounding_box(css("[data-holder='{face}']")))) == 1
  }

  tab.click("Hold still")
  wait(1s)
  expect [1, 2].map(face => held_lines(tab, face)) == drawn and motion_of(tab, 1) == [0.0, 0.0, 0.0]
}
