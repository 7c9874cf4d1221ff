// What the pointer that's down is doing. Only one is followed at a time, so a palm can't take over.
import ./geometry { Area, Vector }
import ./hall
import ./motion

// `grip` is how far from their middle the traveler was taken hold of.
type Deed = leading(grip: Int)
data Gesture { pointer: Int, deed: Deed }

var current: Gesture? = none

// Where an event happened, in a picture that shows this area of the hall.
fn place_of(event: PointerEvent, shown: Area) -> Vector {
  scale = shown.width() / max(event.width, 1.0)
  shown.nearest(Vector { x: shown.left + event.x * scale, y: shown.top + event.y * scale })
}

pub fn press_in_hall(event: PointerEvent) {
  if event.button != 0 or @current is not none { return }

  place = place_of(event, hall.whole)
  x = place.rounded().x
  if hall.traveler_area(motion.place).holds(place) {
    @current = Gesture { pointer: event.id, deed: :leading(x - motion.place) }
    motion.lead_to(motion.place)
  } else if place.y > hall.rail {
    @current = Gesture { pointer: event.id, deed: :leading(0) }
    motion.lead_to(x)
  }
}

pub fn move(event: PointerEvent, shown: Area) {
  gesture = @current else return
  if gesture.pointer != event.id { return }

  match gesture.deed {
    :leading(grip) => motion.lead_to(place_of(event, shown).rounded().x - grip)
  }
}

pub fn lift(event: PointerEvent) {
  if @current?.pointer == event.id { @current = none }
}
