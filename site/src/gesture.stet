// What the pointer that's down is doing. Only one is followed at a time, so a palm can't take over.
import ./geometry { Area, Point, Vector }
import ./hall
import ./motion
import ./pen { Trail }
import ./studio
import ./welcome

pub type Surface = hall | closeup

// `grip` is how far from their middle the traveler was taken hold of.
type Deed = leading(grip: Int) | drawing(Surface, Trail) | moving(from: Vector)
data Gesture { pointer: Int, deed: Deed }

var current: Gesture? = none

// The stroke that's being drawn on a surface, so far.
pub fn wet_ink_on(surface: Surface) -> List<Point> {
  if @current?.deed is some(:drawing(on, trail)) and on == surface { trail.stroke() } else { [] }
}

fn pixel_in(event: PointerEvent, shown: Area) -> F64 { shown.width() / max(event.width, 1.0) }

// Where an event happened, in a picture that shows this area of the hall.
fn place_of(event: PointerEvent, shown: Area) -> Vector { shown.nearest(reach_of(event, shown)) }

// The same, even beyond the picture's edges.
fn reach_of(event: PointerEvent, shown: Area) -> Vector {
  scale = pixel_in(event, shown)
  Vector { x: shown.left + event.x * scale, y: shown.top + event.y * scale }
}

// A second finger has to wait. A mouse or a pen can't be down twice, so its release was missed.
fn is_fresh(event: PointerEvent) -> Bool {
  event.button == 0 and (@current is none or not event.touch)
}

fn begin(event: PointerEvent, deed: Deed) {
  @current = Gesture { pointer: event.id, deed }
  motion.set_pen_down(deed is :drawing(_, _))
  studio.set_dragging(deed is :moving(_))
}

pub fn abandon() {
  @current = none
  motion.set_pen_down(false)
  studio.set_dragging(false)
}

pub fn press_in_hall(event: PointerEvent) {
  if not is_fresh(event) { return }

  place = place_of(event, hall.whole)
  x = place.rounded().x
  if hall.traveler_area(motion.place).contains(place) {
    begin(event, :leading(x - motion.place))
    motion.lead_to(motion.place)
  } else if hall.behind_barrier.contains(place) and studio.is_moving {
    begin(event, :moving(place))
  } else if hall.behind_barrier.contains(place) and not welcome.is_gift {
    begin(event, :drawing(:hall, Trail(place, pixel: pixel_in(event, hall.whole))))
  } else if place.y > hall.rail {
    begin(event, :leading(0))
    motion.lead_to(x)
  }
}

pub fn press_in_closeup(event: PointerEvent) {
  if not is_fresh(event) { return }

  studio.rehearse(:rest)
  place = place_of(event, studio.closeup.shown)
  if studio.is_picking {
    studio.pick_near(place)
  } else {
    begin(event, :drawing(:closeup, Trail(place, pixel: pixel_in(event, studio.closeup.shown))))
  }
}

pub fn move(event: PointerEvent, shown: Area) {
  if edit @current is not some(gesture) { return }
  if gesture.pointer != event.id { return }

  place = place_of(event, shown)
  match edit gesture.deed {
    :leading(grip) => motion.lead_to(place.rounded().x - grip)
    :drawing(_, trail) => trail.move_to(place)
    :moving(from) => studio.drag_by((reach_of(event, shown) - from).rounded())
  }
}

pub fn lift(event: PointerEvent) {
  gesture = @current else return
  if gesture.pointer != event.id { return }

  match gesture.deed {
    :drawing(:hall, trail) => studio.draw_in_hall(trail.stroke())
    :drawing(:closeup, trail) => studio.draw_in_closeup(trail.stroke())
    :moving(_) => studio.move_chosen(studio.dragged_by)
    :leading(_) => {}
  }

  abandon()
}

// The browser has taken the pointer for something else, so what it drew wasn't meant.
pub fn cancel(event: PointerEvent) {
  if @current?.pointer == event.id { abandon() }
}
