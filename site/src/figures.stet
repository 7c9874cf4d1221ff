// Simple figures, as the places that a pen would pass through to draw them.
import math { tau }
import ./geometry { Vector }

pub type Figure = List<Vector>

pub fn dot(x: F64, y: F64) -> Figure { [Vector { x, y }] }

// Straight lines from each corner to the next.
pub fn lines(corners: [(F64, F64)]) -> Figure { corners.map(((x, y)) => Vector { x, y }) }

// Part of an oval, clockwise. `from` and `to` are in turns, where 0 is the right and 0.25 the
// bottom.
pub fn arc(x: F64, y: F64, width: F64, height: F64, from: F64, to: F64) -> Figure {
  traced(40, along => {
    angle = tau * (from + (to - from) * along)
    Vector { x: x + width / 2.0 * angle.cos(), y: y + height / 2.0 * angle.sin() }
  })
}

pub fn oval(x: F64, y: F64, width: F64, height: F64) -> Figure {
  arc(x, y, width, height, -0.25, 0.78)
}

// A line whose middle hangs lower than its ends by `sag`, and whose right end is lower by `slope`.
pub fn bow(x: F64, y: F64, width: F64, sag: F64, slope: F64 = 0.0) -> Figure {
  traced(12, along => {
    across = 2.0 * along - 1.0
    Vector {
      x: x + across * width / 2.0,
      y: y + sag * (1.0 - across * across) + across * slope / 2.0,
    }
  })
}

// Follows a curve, which is given a fraction from 0 to 1.
pub fn traced(steps: Size, curve: fn(F64) -> Vector) -> Figure {
  List.filled_by(steps + 1, step => curve(F64(step) / F64(steps)))
}
