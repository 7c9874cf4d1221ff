// Which loop is the head, and what setting a mark to Eye or Mouth does, as the page shows them.
import test_tabs { BrowserTab, becomes_true, css, wait }
import ./figures { Figure, arc, bow, dot, lines }
import ./geometry { Area, Point }
import ./helpers { circle, hood, smiley, wide_eyed }
import ./page_helpers {
  hall_with, lead_to, line, mark_at, open_hall, open_link_from, people, set_role, smile_of,
}

with test_tabs

const child = smiley(2000.0, 800.0, 90.0)
const brim = lines([(1800.0, 710.0), (2200.0, 710.0)])

test "a child with a wide brim smiles, and their head's outline doesn't bend" {
  set_time_limit(120s)
  tab = hall_with(child + [brim])
  expect people(tab) == ["head eye eye mouth extra"]

  // The smile was drawn 18 deep.
  outline = line(tab, mark_at(1, 1))
  tab.click("Face 1 is family")
  lead_to(tab, 2000.0)
  expect tab.attribute(css(mark_at(1, 4)), "fill-opacity") == "1" and smile_of(tab, 1) > 22
  expect line(tab, mark_at(1, 1)) == outline
}

test "the brim may be drawn first" {
  set_time_limit(120s)
  expect people(hall_with([brim] + child)) == ["extra head eye eye mouth"]
}

test "a child's closed hat isn't their head" {
  set_time_limit(120s)
  hat = lines([(1800.0, 710.0), (1900.0, 480.0), (2100.0, 480.0), (2200.0, 710.0), (1800.0, 710.0)])
  expect people(hall_with(child + [hat])) == ["head eye eye mouth extra"]
}

// The same child and hat, as family, from when the hat was read as the head.
const old_link = "g98wNFZf4UJKT0EBpQRGL1U-t2YBnUVibGFja0ABWFTQD8YFDgEPBA0FDAgLCgkLBw0GDQIPAQ5-D3wO"
  + "eg13DHYKdAlzBnIFcgJyAHF9cnt0eXR3dnZ4dHpyfHJ_cgFxA3IGcwdzCnULdwx4DnsOfQ5_DwJFYmxhY2tAAVS5D44G"
  + "fQZ6A3p9fXoDegZ9BgMDBkVibGFja0ABVPkPjgZ9BnoDen19egN6Bn0GAwMGRWJsYWNrQAFQrA_EBgwKDAYMAgx-DHoM"
  + "dkVibGFja0ABWGSIDsYFCWsJawlrCWsJawpsCWsJawlrCWsJaxYAFgAXABYAFgAWABcAFgAWAAkVCRUJFQkVCRUKFAkV"
  + "CRUJFQkVCRVoAGkAaABpAGgAaQBoAGkAaABpAGgAaQBoAGkAaABpAGgA"

test "a link that was sent with the hat as the head opens with the face's own" {
  tab = open_hall("/#{old_link}")
  expect people(tab) == ["head eye eye mouth extra"] and tab.is_checked("Face 1 is family")
}

test "a large eye with glints is still an eye" {
  set_time_limit(120s)
  eyes = [1895.0, 2105.0].flat_map(x => {
    [circle(x, 750.0, 85.0), dot(x - 30.0, 730.0), dot(x + 30.0, 730.0), bow(x, 790.0, 60.0, 10.0)]
  })

  tab = hall_with([circle(2000.0, 800.0, 240.0)] + eyes + [bow(2000.0, 930.0, 190.0, 40.0)])
  expect people(tab) == ["head" + " eye pupil pupil pupil".repeat(2) + " mouth"]
}

const grown_up = smiley(2000.0, 900.0, 200.0)

test "under hair that curves in below the chin, a smile neither bends nor fills the outline" {
  set_time_limit(120s)
  tab = hall_with([hood(2000.0, 900.0, 280.0, each(330.0, 220.0))] + grown_up)
  expect people(tab) == ["extra head eye eye mouth"]

  outline = line(tab, mark_at(1, 2))
  tab.click("Face 1 is family")
  lead_to(tab, 2400.0)
  expect [2, 5].filter_map(it => tab.attribute(css(mark_at(1, it)), "fill-opacity")) == ["0", "1"]
  expect line(tab, mark_at(1, 2)) == outline
}

test "hair that's nearly closed is taken for the head, until it's set to Extra" {
  set_time_limit(120s)
  tab = hall_with([hood(2000.0, 900.0, 280.0, 100.0)] + grown_up)
  expect people(tab) == ["head extra eye eye mouth"]
  set_role(tab, 1, "Extra")
  expect people(tab) == ["extra head eye eye mouth"]
}

test "hair that curves in may be drawn last, over ears" {
  set_time_limit(120s)
  ears = [arc(1800.0, 900.0, 90.0, 110.0, 0.25, 0.75), arc(2200.0, 900.0, 90.0, 110.0, -0.25, 0.25)]
  expect people(hall_with(grown_up + ears + [hood(2000.0, 900.0, 280.0, 330.0)]))
    == ["head eye eye mouth extra extra extra"]
}

test "a head that's open at the chin is still the head of two large eyes" {
  set_time_limit(120s)
  outline = hood(2000.0, 900.0, 400.0, 330.0)
  expect people(hall_with([outline] + wide_eyed[..4] + wide_eyed[5..]))
    == ["head eye eye pupil pupil mouth"]
}

const head = circle(2000.0, 800.0, 240.0)
const dots: List<Figure> = [dot(1916.0, 752.0), dot(2084.0, 752.0)]
const smile = bow(2000.0, 896.0, 192.0, 48.0)

fn in_pad(tab: BrowserTab, number: Int) -> List<Point> {
  line(tab, "#pad :nth-child({number} of .mark)")
}

test "lashes that are set to Eye leave the real eyes blinking, after a reload and in a link" {
  set_time_limit(120s)
  eyes = [1910.0, 2090.0].flat_map(x => [circle(x, 750.0, 45.0), dot(x, 750.0)])
  lashes = [lines([(1860.0, 700.0), (1835.0, 665.0)]), lines([(2140.0, 700.0), (2165.0, 665.0)])]
  tab = hall_with([head] + eyes + [smile] + lashes)
  face = "head eye pupil eye pupil mouth"
  expect people(tab) == ["{face} extra extra"]
  set_role(tab, 7, "Eye")
  expect people(tab) == ["{face} eye eye"]
  set_role(tab, 8, "Eye")
  expect people(tab) == ["{face} eye eye"] and tab.is_visible("Mark 8: Eye, set by you")

  expect [2, 4].all(ring => Area.around(in_pad(tab, ring)).height() > 80.0)
  tab.click("Blink")
  expect becomes_true(3s, () => [2, 4].all(ring => Area.around(in_pad(tab, ring)).height() < 20.0))

  tab.reload()
  expect people(tab) == ["{face} eye eye"]
  expect people(open_link_from(tab)) == ["{face} eye eye"]
}

fn sag_of(points: [Point]) -> Int { points[points.size / 2].y - points[0].y }

test "a tongue that's set to Mouth leaves the real mouth smiling" {
  set_time_limit(120s)
  tab = hall_with([head] + dots + [smile, bow(2000.0, 945.0, 80.0, 75.0).reversed()])
  set_role(tab, 5, "Mouth")
  expect people(tab) == ["head eye eye mouth mouth"]

  drawn = in_pad(tab, 4)
  tab.click("Delight")
  wait(1s)
  expect sag_of(in_pad(tab, 4)) > sag_of(drawn) + 15

  tab.click("Undo")
  expect people(tab) == ["head eye eye mouth extra"]
}

test "a mustache that was read as Mouth stays so until it's set to Extra" {
  set_time_limit(120s)
  tab = hall_with([head] + dots + [bow(2000.0, 890.0, 260.0, -20.0), bow(2000.0, 950.0, 90.0, 8.0)])
  set_role(tab, 5, "Mouth")
  expect people(tab) == ["head eye eye mouth mouth"]
  set_role(tab, 4, "Extra")
  expect people(tab) == ["head eye eye extra mouth"]
}

test "glasses are mended by setting the dots in them to Eye" {
  set_time_limit(120s)
  rims = [1910.0, 2090.0].map(x => circle(x, 750.0, 70.0))
  tab = hall_with([head, dot(1910.0, 750.0), dot(2090.0, 750.0)] + rims + [smile])
  expect people(tab) == ["head pupil pupil eye eye mouth"]
  for number in [2, 3] { set_role(tab, number, "Eye") }
  expect people(tab) == ["head eye eye extra extra mouth"]
}
