// How far someone can be moved behind the barrier.
import ./drawing { Mark }
import ./geometry { Point }
import ./hall

// As much of the move as takes no point out from behind the barrier, or further out than it is.
pub fn within_room(marks: [Mark], wanted: Point) -> Point {
  var offset = wanted
  for mark in marks {
    for point in mark.stroke {
      offset = Point {
        x: cut_short(offset.x, point.x, hall.barrier_start, hall.barrier_end),
        y: cut_short(offset.y, point.y, 0, hall.barrier_top),
      }
    }
  }

  offset
}

fn cut_short(step: Int, from: Int, low: Int, high: Int) -> Int {
  step.clamp(min(low - from, 0), max(high - from, 0))
}
