import random
import test_tabs { css, role }
import ./figures { Figure, bow, lines }
import ./geometry { Vector }
import ./helpers { circle, couple, hold, marks_from, papers }
import ./page_helpers { draw_in_hall, hold_switch, open_saved }

const box: List<Figure> = [
  lines([(1900.0, 400.0), (2400.0, 400.0)]),
  lines([(2410.0, 420.0), (2400.0, 700.0)]),
  lines([(1900.0, 700.0), (2380.0, 700.0)]),
  lines([(1900.0, 420.0), (1900.0, 690.0)]),
]

fn is_filled(held: [Figure], x: F64, y: F64) -> Bool {
  papers(held).any(paper => paper.contains(Vector { x, y }))
}

// One stroke from each corner to the next.
fn sides_of(corners: [(F64, F64)]) -> List<Figure> {
  List.filled_by(corners.size, i => lines([corners[i], corners[(i + 1) % corners.size]]))
}

test "a box of four Held strokes is paper, until one is erased" with test_tabs {
  set_time_limit(120s)
  tab = open_saved(couple())
  tab.click(role(:tab, "Face 1"))
  tab.click(hold_switch)
  draw_in_hall(tab, box)
  expect tab.count(css("#hall .held .paper")) == 1 and tab.count(css("#pad .held > .paper")) == 1
  tab.click("Mark 8: Held, set by you")
  tab.click("Erase mark")
  expect tab.count(css(".held > .paper")) == 0
}

test "the sides may come in any order, and each in either direction" (seed: u16) {
  var rng = random.new(seed)
  var drawn = box.map(side => if rng.below(2) == 0 { side } else { side.reversed() })
  rng.shuffle(edit drawn)
  expect papers(drawn).size == 1
  expect is_filled(drawn, each(1930.0, 2370.0), each(430.0, 670.0))
}

test "ends meet within 40, and no further" {
  (x, y, count) = each((0.0, 40.0, 1), (0.0, 41.0, 0), (24.0, 32.0, 1), (30.0, 30.0, 0))
  expect papers(box[..3] + [lines([(1900.0 + x, 400.0 + y), (1900.0, 690.0)])]).size == count
}

test "one, two or three strokes will do too, but not five, or a short line" {
  corners = [(1900.0, 400.0), (2200.0, 200.0), (2500.0, 400.0), (2400.0, 700.0), (2000.0, 700.0)]
  expect papers(sides_of(corners[..3])).size == 1 and papers(sides_of(corners)).is_empty()
  expect papers([bow(2000.0, 400.0, 36.0, 60.0)]).size == 1
  expect papers([bow(2000.0, 400.0, 100.0, -60.0), bow(2000.0, 435.0, 100.0, 60.0)]).size == 1
  expect papers([lines([(2000.0, 400.0), (2030.0, 400.0)])]).is_empty()
}

test "a stick at a corner, a diagonal and second tries at each side leave it filled" {
  others = each(
    [lines([(1900.0, 700.0), (1750.0, 1200.0)])].list(),
    [lines([(1900.0, 400.0), (2400.0, 700.0)])].list(),
    box + box,
  )

  expect is_filled(others + box, each(1930.0, 2370.0), each(440.0, 660.0))
  expect not is_filled(others + box, 1900.0, 800.0)
}

test "a box round a head isn't filled, nor are two rings round one" {
  sides = sides_of([(1200.0, 600.0), (1800.0, 600.0), (1800.0, 1200.0), (1200.0, 1200.0)])
  expect papers(sides).is_empty()
  expect papers([circle(1500.0, 900.0, 300.0), circle(1500.0, 900.0, 320.0).reversed()]).is_empty()
}

// The slow way: every loop that goes on from these strokes.
fn all_loops(path: [List<Point>], unused: [List<Point>]) -> List<Outline> {
  var found = List<Outline>()
  end = path.last()?.last()?.vector()
  is_near = point_is_near(end, path.first()?.first())
  if is_near { found.push(Outline.of([path.flat_map(it => it)])) }
  if path.size == 4 { return found }
  for i, stroke in unused {
    for way in [stroke, stroke.reversed()] {
      if path.is_empty() or point_is_near(end, way[0]) {
        found += all_loops(path + [way], unused[..i] + unused[i + 1..])
      }
    }
  }

  found
}

fn point_is_near(end: Vector?, start: Point?) -> Bool {
  (end else return false).distance_to((start else return false).vector()) <= 40.0
}

fn near_a_peg(edit rng: random.Rng, peg: Int) -> (F64, F64) {
  (F64(300 * (peg % 3) + rng.below(36)), F64(300 * (peg / 3) + rng.below(36)))
}

test "among strokes between six pegs, what's in a loop is filled but for slivers, and nothing else" (
  seed: u32,
) {
  var rng = random.new(seed), drawn = List<Figure>()
  for _ in 0..9 {
    from = rng.below(6)
    to = (from + 1 + rng.below(5)) % 6
    drawn.push(lines([near_a_peg(edit rng, from), near_a_peg(edit rng, to)]))
  }

  marks = marks_from(drawn)
  (found, wanted) = (loops_among(marks), all_loops([], marks.map(mark => mark.stroke)))
  for _ in 0..40 {
    place = Vector { x: 640.0 * rng.float(), y: 340.0 * rng.float() }
    is_found = found.any(it => it.outline.contains(place))
    is_sliver = marks.any(mark => mark.stroke.any(it => it.vector().distance_to(place) < 25.0))
    if is_found or not is_sliver { expect is_found == wanted.any(it => it.contains(place)) }
  }
}

type Tangle = retraced | rays | ticks | hatching | cobweb

fn strand(tangle: Tangle, i: Int) -> Figure {
  (a, b) = (F64(i * 7 % 25), F64(i * 11 % 23))
  match tangle {
    :retraced => box[i % 4].map(place => place + Vector { x: a, y: b } / 3.0)
    :rays => lines([(2150.0, 550.0), (1950.0 + 16.0 * a, 420.0 + 11.0 * b)])
    :ticks => lines([(2150.0 + a / 3.0, 550.0), (2175.0, 575.0 + b / 3.0)])
    :hatching => lines([(1950.0 + F64(i) / 2.5, 450.0), (1950.0 + F64(i) / 2.5, 650.0)])
    :cobweb => lines([(1950.0 + 16.0 * a, 450.0), (2300.0, 420.0 + 11.0 * b)])
  }
}

test "a box with a thousand tangled strokes in it is filled in good time" {
  set_time_limit(120s)
  tangle = each(Tangle.all)
  found = papers(List.filled_by(996, i => strand(tangle, i)) + box)
  expect found.size <= 3000 and found.any(paper => paper.contains(Vector { x: 1925.0, y: 680.0 }))
}
