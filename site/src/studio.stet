// The person's tools, and what they do to the drawing.
import ./drawing { Edit, Ink, Stroke, traveler }
import ./placing { place_stroke }
import ./welcome

pub var ink = Ink.black

pub fn choose_ink(chosen: Ink) { @ink = chosen }

pub fn draw_in_hall(stroke: Stroke) {
  placing = place_stroke(welcome.picture, welcome.crowd, stroke, @ink)
  welcome.change(placing.edits)
}

pub fn clear_hall() {
  welcome.change(welcome.crowd.map(person => Edit.erase_face(person.face)))
}
