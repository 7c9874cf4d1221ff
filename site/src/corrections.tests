// Setting a mark to Eye or Mouth adds to the guess, as the page shows it.
import test_tabs { BrowserTab, becomes_true, css, wait }
import ./figures { Figure, bow, dot, lines }
import ./geometry { Area, Point }
import ./helpers { circle }
import ./page_helpers { hall_with, line, open_link_from, people, set_role }

with test_tabs

const head = circle(2000.0, 800.0, 240.0)
const dots: List<Figure> = [dot(1916.0, 752.0), dot(2084.0, 752.0)]
const smile = bow(2000.0, 896.0, 192.0, 48.0)

fn in_pad(tab: BrowserTab, number: Int) -> List<Point> {
  line(tab, "#pad :nth-child({number} of .mark)")
}

test "lashes that are set to Eye leave the real eyes blinking, after a reload and in a link" {
  set_time_limit(120s)
  eyes = [1910.0, 2090.0].flat_map(x => [circle(x, 750.0, 45.0), dot(x, 750.0)])
  lashes = [lines([(1860.0, 700.0), (1835.0, 665.0)]), lines([(2140.0, 700.0), (2165.0, 665.0)])]
  tab = hall_with([head] + eyes + [smile] + lashes)
  face = "head eye pupil eye pupil mouth"
  expect people(tab) == ["{face} extra extra"]
  set_role(tab, 7, "Eye")
  expect people(tab) == ["{face} eye eye"]
  set_role(tab, 8, "Eye")
  expect people(tab) == ["{face} eye eye"] and tab.is_visible("Mark 8: Eye, set by you")

  expect [2, 4].all(ring => Area.around(in_pad(tab, ring)).height() > 80.0)
  tab.click("Blink")
  expect becomes_true(3s, () => [2, 4].all(ring => Area.around(in_pad(tab, ring)).height() < 20.0))

  tab.reload()
  expect people(tab) == ["{face} eye eye"]
  expect people(open_link_from(tab)) == ["{face} eye eye"]
}

fn sag_of(points: [Point]) -> Int { points[points.size / 2].y - points[0].y }

test "a tongue that's set to Mouth leaves the real mouth smiling" {
  set_time_limit(120s)
  tab = hall_with([head] + dots + [smile, bow(2000.0, 945.0, 80.0, 75.0).reversed()])
  set_role(tab, 5, "Mouth")
  expect people(tab) == ["head eye eye mouth mouth"]

  drawn = in_pad(tab, 4)
  tab.click("Delight")
  wait(1s)
  expect sag_of(in_pad(tab, 4)) > sag_of(drawn) + 15

  tab.click("Undo")
  expect people(tab) == ["head eye eye mouth extra"]
}

test "a mustache that was read as Mouth stays so until it's set to Extra" {
  set_time_limit(120s)
  tab = hall_with([head] + dots + [bow(2000.0, 890.0, 260.0, -20.0), bow(2000.0, 950.0, 90.0, 8.0)])
  set_role(tab, 5, "Mouth")
  expect people(tab) == ["head eye eye mouth mouth"]
  set_role(tab, 4, "Extra")
  expect people(tab) == ["head eye eye extra mouth"]
}

test "glasses are mended by setting the dots in them to Eye" {
  set_time_limit(120s)
  rims = [1910.0, 2090.0].map(x => circle(x, 750.0, 70.0))
  tab = hall_with([head, dot(1910.0, 750.0), dot(2090.0, 750.0)] + rims + [smile])
  expect people(tab) == ["head pupil pupil eye eye mouth"]
  for number in [2, 3] { set_role(tab, number, "Eye") }
  expect people(tab) == ["head eye eye extra extra mouth"]
}
