// The person's tools, the face that they're working on, and what they do to the drawing.
import ./crop { Pin }
import ./doodles { Line }
import ./drawing { Drawing, Edit, Ink, Lot, Role, Stroke, Way, shifted, traveler }
import ./geometry { Point, Vector }
import ./hall
import ./missed { is_someone_else, shift_since }
import ./moods { Rehearsal }
import ./moving
import ./pen
import ./placing { place_stroke }
import ./puppet { Puppet }
import ./welcome

// What a press in the close-up does.
pub type Tool = pen | picker

var tool = Tool.pen
pub live is_picking = @tool == :picker and @chosen_puppet is not none
pub var ink = Ink.black
pub var rehearsal = Rehearsal.rest

// The close-up opens on one of the person's own family, even if they came by way of a gift.
live first_family = hall.crowd_of(welcome.own_picture).first_where(person => person.is_family)

// The face in the close-up. It may have no marks yet, or none any more.
pub var chosen = @first_family?.face else traveler
pub live chosen_puppet = Puppet.of(welcome.picture.marks_of(@chosen))
pub live free_spot = hall.free_spot(welcome.crowd)

// While one of these is on, whatever is drawn is for the chosen face to hold, or a drag in the hall
// moves them.
pub table Switch | label: Str {
  holding        | "Draw something to hold"
  moving         | "Move"
}

pub var switched_on: Switch? = none
var last_seen = Drawing()
live is_holding = @switched_on == :holding
pub live is_moving = @switched_on == :moving

// How far the pointer has gone, while it drags the chosen face. Only the hall shows that until it's
// let go, since the close-up would look no different.
var drag: Point? = none
pub live dragged_by = @drag.map(wanted => room_for(wanted)) else Point {}
pub live shown_crowd = moving.shifted_crowd(welcome.crowd, @chosen, @dragged_by)
pub live shown_loads = moving.shifted_loads(welcome.loads, @chosen, @dragged_by)

// They can also leave the close-up by an erasure, an Undo, a gift or another tab's change.
task switch_off {
  run while @switched_on is not none
  restart on welcome.picture, welcome.is_gift

  is_replaced = is_someone_else(@chosen, welcome.picture, @last_seen)
  if @chosen_puppet is none or is_replaced or welcome.is_gift { set_switch(none) }
  @last_seen = welcome.picture
}

// The mark whose role is open for correction.
var picked: Int? = none
pub live picked_part = @chosen_puppet?.parts.first_where(part => part.id == @picked)

var pin = Pin {
  picture: welcome.own_picture,
  round_head: @first_family.map(person => crop.fitted_to(person.puppet.head)),
}

pub live closeup =
  @pin.crop(welcome.picture, @chosen, @chosen_puppet?.head, welcome.load_of(@chosen)?.area)

// Call this before any edit to the chosen face's marks, as `change_chosen` and `draw_on_chosen` do.
// The crop may have been fitted afresh since it was last pinned, and would then be fitted again to
// whatever the edit leaves, and jump. A stroke in the hall is meant to refit it, by `choose`.
fn pin_closeup() { @pin = @closeup.pinned(welcome.picture) }

pub fn choose_ink(color: Ink) {
  @ink = color
  @tool = :pen
}

pub fn choose_tool(wanted: Tool) { @tool = wanted }
pub fn rehearse(expression: Rehearsal) { @rehearsal = expression }

pub fn set_switch(switch: Switch?) {
  @switched_on = switch
  @drag = none
  @last_seen = welcome.picture
  if @is_holding { @tool = :pen }
}

pub fn choose(face: Int) {
  if face != @chosen { set_switch(none) }
  @chosen = face
  @picked = none
  @pin = Pin {}
  pin_closeup()
}

pub fn begin_face() {
  welcome.catch_up()
  spot = @free_spot else return
  choose(welcome.picture.unused_face())
  @tool = :pen
  @pin.round_head = crop.fitted_to_blank(spot)
}

pub fn draw_in_hall(stroke: Stroke) {
  // "Move" may have been turned on while the pen was down.
  if @is_moving { return }
  if @is_holding {
    @picked = none
    draw_on_chosen([Line { stroke, ink: @ink }])
    return
  }

  welcome.catch_up()
  placing = place_stroke(welcome.picture, welcome.crowd, stroke, @ink)

  // People tap a face to look at it, even one with a single eye, and wouldn't want to leave a spot.
  is_on_face = welcome.crowd.any(it => it.face == placing.face and it.puppet.has_eye_and_mouth())
  is_only_choosing = pen.is_dot(stroke) and is_on_face and placing.face != @chosen
  if not is_only_choosing { welcome.change(placing.edits) }
  choose(placing.face)
}

pub fn draw_in_closeup(stroke: Stroke) {
  @tool = :pen
  @picked = none
  draw_on_chosen([Line { stroke, ink: @ink }])
}

pub fn toggle_pick(id: Int) {
  @picked = if @picked == id { none } else { id }
}

pub fn pick_near(place: Vector) {
  puppet = @chosen_puppet else return
  @picked = puppet.part_near(place, 0.07 * @closeup.shown.width())?.id
}

// With no role, the mark goes back to being guessed.
pub fn correct_picked(role: Role?) {
  if @picked_part is some(part) { change_chosen([:correct(part.id, role)]) }
}

pub fn erase_picked() {
  if @picked_part is some(part) { change_chosen([:erase(part.id)]) }
}

// Gives the picked mark, or else all that the chosen face has.
pub fn give(to: Int, way: Way) {
  lot = if @picked_part is some(part) { Lot.mark(part.id) } else { Lot.all_of(@chosen) }
  change_chosen([:give(lot, to, way)])
  if @chosen_puppet is none { choose(to) }
}

pub fn doodle_chosen() {
  seed = Random.below(1_000_000)
  draw_on_chosen(doodles.doodle(doodles.random_looks(seed), @closeup.head_spot(), seed))
  choose(@chosen)
}

// If another tab has given the face's number to someone else, the lines begin a face of their own.
// If it has only moved them, the lines go along.
fn draw_on_chosen(lines: [Line]) {
  // The lines were drawn on the crop that's on show, so that's pinned before catching up.
  pin_closeup()
  seen = welcome.picture
  welcome.catch_up()
  if is_someone_else(@chosen, welcome.picture, seen) { @chosen = welcome.picture.unused_face() }
  missed = shift_since(@chosen, welcome.picture, seen)
  welcome.change(lines.map(line => if @is_holding {
    Edit.draw_held(@chosen, shifted(line.stroke, missed), line.ink)
  } else {
    Edit.draw(@chosen, shifted(line.stroke, missed), line.ink)
  }))
}

fn room_for(wanted: Point) -> Point {
  moving.within_room(welcome.picture.marks_of(@chosen), wanted)
}

pub fn move_chosen(wanted: Point) {
  offset = room_for(wanted)
  if offset != Point {} { change_chosen([:shift(@chosen, offset)]) }
}

pub fn set_dragging(is_on: Bool) {
  @drag = if is_on { Point {} } else { none }
}

pub fn drag_by(wanted: Point) {
  if @drag is not none { @drag = wanted }
}

pub fn set_family(face: Int, is_family: Bool) { welcome.change([:set_family(face, is_family)]) }

pub fn erase_chosen() { change_chosen([:erase_face(@chosen)]) }

fn change_chosen(edits: [Edit]) {
  pin_closeup()
  welcome.change(edits)
}

pub fn clear_hall() {
  faces = welcome.crowd.map(person => person.face) + welcome.banners
  welcome.change(faces.map(face => Edit.erase_face(face)))
  begin_face()
}
