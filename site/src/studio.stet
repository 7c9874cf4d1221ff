// The person's tools, the face that they're working on, and what they do to the drawing.
import ./doodles
import ./drawing { Edit, Ink, Stroke, traveler }
import ./geometry { Area, Vector }
import ./hall
import ./moods { Rehearsal }
import ./pen
import ./placing { place_stroke }
import ./puppet { Puppet }
import ./welcome

pub var ink = Ink.black
pub var rehearsal = Rehearsal.rest

// The face in the close-up. It may have no marks yet, or none any more.
pub var chosen = welcome.crowd.first_where(person => person.is_family)?.face else traveler
pub live chosen_puppet = Puppet.of(welcome.picture.marks_of(@chosen))
pub live free_spot = hall.free_spot(welcome.crowd)

// The part of the hall that the close-up shows. It stays put while it's drawn in, unless the face
// turns out to be somewhere else, as it may after an Undo.
var framed: Area? = none

pub live closeup = {
  head = @chosen_puppet?.head
  if @framed is some(area) and (head is none or area.holds((head else area).center())) {
    area
  } else {
    frame_round(head else blank_head(hall.traveler_spot))
  }
}

fn blank_head(center: Vector) -> Area { Area.centered(center, 500.0, 500.0) }

// There's more room above than below, for hair and hats.
fn frame_round(head: Area) -> Area {
  size = max(1.6 * head.span(), 600.0)
  Area.centered(head.center() - Vector { y: 0.06 * size }, size, size)
}

pub fn choose_ink(color: Ink) { @ink = color }
pub fn rehearse(expression: Rehearsal) { @rehearsal = expression }

pub fn choose(face: Int) {
  @chosen = face
  @framed = none
  @framed = @closeup
}

pub fn begin_face() {
  spot = @free_spot else return
  choose(welcome.picture.unused_face())
  @framed = frame_round(blank_head(spot))
}

pub fn draw_in_hall(stroke: Stroke) {
  placing = place_stroke(welcome.picture, welcome.crowd, stroke, @ink)

  // People tap a finished face to look at it, and wouldn't want to have given it a spot.
  is_finished = welcome.crowd.any(it => it.face == placing.face and it.puppet.is_finished())
  is_only_choosing = pen.is_dot(stroke) and is_finished and placing.face != @chosen
  if not is_only_choosing { welcome.change(placing.edits) }
  choose(placing.face)
}

pub fn draw_in_closeup(stroke: Stroke) { change_chosen([:draw(@chosen, stroke, @ink)]) }

pub fn doodle_chosen() {
  seed = Random.below(1_000_000)
  center = @closeup.center() + Vector { y: 0.06 * @closeup.height() }
  lines = doodles.doodle(doodles.random_looks(seed), center, seed)
  change_chosen(lines.map(line => Edit.draw(@chosen, line.stroke, line.ink)))
  choose(@chosen)
}

pub fn erase_chosen() { change_chosen([:erase_face(@chosen)]) }

fn change_chosen(edits: [Edit]) {
  @framed = @closeup
  welcome.change(edits)
}

pub fn clear_hall() {
  welcome.change(welcome.crowd.map(person => Edit.erase_face(person.face)))
  begin_face()
}
