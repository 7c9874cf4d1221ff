// Finds the loops that up to four strokes make, where their ends meet.
import bitset { BitSet }
import ./drawing { Mark }
import ./geometry { Area, Point }
import ./outlines { Outline }

// Two ends meet if they're no further apart than this.
const reach = 40

// `mark_ids` are in rising order.
pub data Loop { mark_ids: List<Int>, outline: Outline }

// A stroke, taken in one direction. `sweep` is its share of twice a loop's area.
data Side { id: Int, points: List<Point>, start: Point, end: Point, sweep: Int }

// A tangle has millions of loops, so this finds the largest on either hand of each stroke, which
// cover the rest but for slivers. One may be found more than once.
pub fn loops_among(marks: [Mark]) -> List<Loop> {
  var loops = List<Loop>(), sides = List<Side>()
  for mark in marks {
    side = Side.of(mark.id, mark.stroke)
    if meet(side.start, side.end) and Area.around(side.points).span() > F64(reach) {
      loops.push(Loop { mark_ids: [mark.id], outline: Outline.of([side.points]) })
    } else {
      sides += [side, Side.of(mark.id, mark.stroke.reversed())]
    }
  }

  followers = sides.map(side => followers_of(side, sides))
  for first in 0..sides.size by 2 {
    circuits = circuits_from(first, followers)
    extremes = [
      circuits.min_by(it => area_of(it, sides)),
      circuits.max_by(it => area_of(it, sides)),
    ]
    for circuit in extremes.filter_map(it => it) {
      loops.push(Loop {
        mark_ids: circuit.map(at => sides[at].id).sorted(),
        outline: Outline.of([circuit.flat_map(at => sides[at].points)]),
      })
    }
  }

  loops
}

fn Side.of(id: Int, points: [Point]) -> Side {
  var sweep = 0
  for i in 1..points.size { sweep += cross(points[i - 1], points[i]) }
  Side { id, points, start: points[0], end: points[points.size - 1], sweep }
}

// A stroke's two sides are next to each other in the list.
fn reversal_of(side: Size) -> Size { side ^ 1 }

fn meet(one: Point, other: Point) -> Bool {
  gap = one.minus(other)
  gap.x * gap.x + gap.y * gap.y <= reach * reach
}

fn cross(from: Point, to: Point) -> Int { from.x * to.y - from.y * to.x }

// The sides of other strokes that start where this one ends.
fn followers_of(side: Side, sides: [Side]) -> BitSet {
  var found = BitSet()
  for at, other in sides {
    if meet(side.end, other.start) and other.id != side.id { found.add(at) }
  }

  found
}

// Ways round that begin with this side: one for each second side, and up to two for each third.
fn circuits_from(first: Size, followers: [BitSet]) -> List<List<Size>> {
  var circuits = List<List<Size>>()
  for second in followers[first].iter() {
    if followers[second].has(first) { circuits.push([first, second]) }
  }

  backward = two_steps_from(reversal_of(first), followers)
  for third, second in two_steps_from(first, followers) {
    if followers[third].has(first) { circuits.push([first, second, third]) }
    back = backward.get(reversal_of(third)) else continue
    if back != second and back != reversal_of(second) {
      circuits.push([first, second, third, reversal_of(back)])
    }
  }

  circuits
}

// Each side of another stroke that's two steps on, with one that leads to it.
fn two_steps_from(first: Size, followers: [BitSet]) -> Map<Size, Size> {
  var steps = Map<Size, Size>(), reached = BitSet.of([first, reversal_of(first)])
  for second in followers[first].iter() {
    if reached.has_all(followers[second]) { continue }
    for third in followers[second].iter() {
      if reached.add(third) { steps[third] = second }
    }
  }

  steps
}

// Twice the area inside. Its sign says which way round the circuit goes.
fn area_of(circuit: [Size], sides: [Side]) -> Int {
  var area = 0, end = sides[circuit[circuit.size - 1]].end
  for at in circuit {
    area += cross(end, sides[at].start) + sides[at].sweep
    end = sides[at].end
  }

  area
}
