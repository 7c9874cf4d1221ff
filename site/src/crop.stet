// The crop is the part of the hall that the close-up shows. One that was always fitted to the face
// would jump at each stroke, so it's pinned, and is only fitted afresh when the pinned one won't
// do.
import ./drawing { Drawing }
import ./geometry { Area, Vector }
import ./hall
import ./missed { shift_since }

// It shows this much more above a head than below it, for hair and hats.
const headroom = 0.06

// `shown` is `round_head`, widened to take in whatever is held.
pub data Crop { round_head: Area, shown: Area }

// Where the crop was while `picture` was on show. A part that's none has yet to be fitted.
pub data Pin { picture: Drawing = Drawing(), round_head: Area? = none, shown: Area? = none }

pub fn Crop.pinned(self, picture: Drawing) -> Pin {
  Pin { picture, round_head: @round_head, shown: @shown }
}

// The crop for a face with this head, which holds something in the area `held`. It goes along with
// a move, and with the Undo of one.
pub fn Pin.crop(self, picture: Drawing, face: Int, head: Area?, held: Area?) -> Crop {
  moved_by = shift_since(face, picture, @picture)
  round_head = kept_round(head, @round_head?.shifted(moved_by))
  load = held else return Crop { round_head, shown: round_head }
  Crop { round_head, shown: widened(round_head, load, @shown?.shifted(moved_by)) }
}

// The pinned area will do unless the head turns out to be somewhere else, as it may after an Undo.
fn kept_round(head: Area?, pinned: Area?) -> Area {
  drawn = head else return pinned else fitted_to_blank(hall.traveler_spot)
  if pinned is some(area) and area.contains(drawn.center()) { area } else { fitted_to(drawn) }
}

fn widened(round_head: Area, load: Area, pinned: Area?) -> Area {
  needed = round_head.joined(load)

  // A dot at the paper's edge reaches a little past it.
  if pinned is some(area) and area.grown(20.0).covers(needed) { return area }
  round_head.joined(load.grown(0.08 * needed.span())).squared()
}

pub fn fitted_to(head: Area) -> Area {
  size = max(1.6 * head.span(), 600.0)
  Area.centered(head.center() - Vector { y: headroom * size }, size, size)
}

// For a head that has yet to be drawn at this spot.
pub fn fitted_to_blank(spot: Vector) -> Area { fitted_to(Area.centered(spot, 500.0, 500.0)) }

// Where a head belongs in it.
pub fn Crop.head_spot(self) -> Vector { @shown.center() + Vector { y: headroom * @shown.height() } }
