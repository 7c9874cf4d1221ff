// The person's tools, the face that they're working on, and what they do to the drawing.
import ./doodles { Line }
import ./drawing { Drawing, Edit, Ink, Lot, Role, Stroke, Way, shifted, traveler }
import ./geometry { Area, Point, Vector }
import ./hall
import ./missed { is_someone_else, shift_since }
import ./moods { Rehearsal }
import ./moving
import ./pen
import ./placing { place_stroke }
import ./puppet { Puppet }
import ./welcome

// The close-up shows this much more above a head than below it, for hair and hats.
const headroom = 0.06

// What a press in the close-up does.
pub type Tool = pen | picker

var tool = Tool.pen
pub live is_picking = @tool == :picker and @chosen_puppet is not none
pub var ink = Ink.black
pub var rehearsal = Rehearsal.rest

// The close-up opens on one of the person's own family, even if they came by way of a gift.
live first_family = hall.crowd_of(welcome.own_picture).first_where(person => person.is_family)

// The face in the close-up. It may have no marks yet, or none any more.
pub var chosen = @first_family?.face else traveler
pub live chosen_puppet = Puppet.of(welcome.picture.marks_of(@chosen))
pub live free_spot = hall.free_spot(welcome.crowd)

// While one of these is on, whatever is drawn is for the chosen face to hold, or a drag in the hall
// moves them.
pub table Switch | label: Str {
  holding        | "Draw something to hold"
  moving         | "Move"
}

pub var switched_on: Switch? = none
var last_seen = Drawing()
live is_holding = @switched_on == :holding
pub live is_moving = @switched_on == :moving

// How far the pointer has gone, while it drags the chosen face. Only the hall shows that until it's
// let go, since the close-up would look no different.
var drag: Point? = none
pub live dragged_by = @drag.map(wanted => room_for(wanted)) else Point {}
pub live shown_crowd = moving.shifted_crowd(welcome.crowd, @chosen, @dragged_by)
pub live shown_loads = moving.shifted_loads(welcome.loads, @chosen, @dragged_by)

// They can also leave the close-up by an erasure, an Undo, a gift or another tab's change.
task switch_off {
  run while @switched_on is not none
  restart on welcome.picture, welcome.is_gift

  is_replaced = is_someone_else(@chosen, welcome.picture, @last_seen)
  if @chosen_puppet is none or is_replaced or welcome.is_gift { set_switch(none) }
  @last_seen = welcome.picture
}

// The mark whose role is open for correction.
var picked: Int? = none
pub live picked_part = @chosen_puppet?.parts.first_where(part => part.id == @picked)

// The part of the hall that's round the head. It stays put while it's drawn in, unless the face
// turns out to be somewhere else, as it may after an Undo.
var framed = @first_family.map(person => frame_round(person.puppet.head))

// It goes along with a move, and with the Undo of one.
var framed_in = welcome.own_picture
live drift = shift_since(@chosen, welcome.picture, @framed_in)

live frame = {
  head = @chosen_puppet?.head
  if @framed?.shifted(@drift) is some(area)
      and (head is none or area.contains((head else area).center())) {
    area
  } else {
    frame_round(head else blank_head(hall.traveler_spot))
  }
}

// The close-up shows that and whatever is held, and stays put in the same way.
var widened: Area? = none

pub live closeup = if welcome.load_of(@chosen) is some(load) {
  needed = @frame.joined(load.area)

  // A dot at the paper's edge reaches a little past it.
  if @widened?.shifted(@drift) is some(area) and area.grown(20.0).covers(needed) {
    area
  } else {
    @frame.joined(load.area.grown(0.08 * needed.span())).squared()
  }
} else {
  @frame
}

fn keep_frame() {
  (whole, round_head) = (@closeup, @frame)
  @widened = whole
  @framed = round_head
  @framed_in = welcome.picture
}

// Where a head belongs in the close-up.
pub live closeup_spot = @closeup.center() + Vector { y: headroom * @closeup.height() }

fn blank_head(center: Vector) -> Area { Area.centered(center, 500.0, 500.0) }

fn frame_round(head: Area) -> Area {
  size = max(1.6 * head.span(), 600.0)
  Area.centered(head.center() - Vector { y: headroom * size }, size, size)
}

pub fn choose_ink(color: Ink) {
  @ink = color
  @tool = :pen
}

pub fn choose_tool(wanted: Tool) { @tool = wanted }
pub fn rehearse(expression: Rehearsal) { @rehearsal = expression }

pub fn set_switch(switch: Switch?) {
  @switched_on = switch
  @drag = none
  @last_seen = welcome.picture
  if @is_holding { @tool = :pen }
}

pub fn choose(face: Int) {
  if face != @chosen { set_switch(none) }
  @chosen = face
  @picked = none
  @framed = none
  @widened = none
  keep_frame()
}

pub fn begin_face() {
  welcome.catch_up()
  spot = @free_spot else return
  choose(welcome.picture.unused_face())
  @tool = :pen
  @framed = frame_round(blank_head(spot))
}

pub fn draw_in_hall(stroke: Stroke) {
  // "Move" may have been turned on while the pen was down.
  if @is_moving { return }
  if @is_holding {
    @picked = none
    draw_on_chosen([Line { stroke, ink: @ink }])
    return
  }

  welcome.catch_up()
  placing = place_stroke(welcome.picture, welcome.crowd, stroke, @ink)

  // People tap a face to look at it, even one with a single eye, and wouldn't want to leave a spot.
  is_on_face = welcome.crowd.any(it => it.face == placing.face and it.puppet.has_eye_and_mouth())
  is_only_choosing = pen.is_dot(stroke) and is_on_face and placing.face != @chosen
  if not is_only_choosing { welcome.change(placing.edits) }
  choose(placing.face)
}

pub fn draw_in_closeup(stroke: Stroke) {
  @tool = :pen
  @picked = none
  draw_on_chosen([Line { stroke, ink: @ink }])
}

pub fn toggle_pick(id: Int) {
  @picked = if @picked == id { none } else { id }
}

pub fn pick_near(place: Vector) {
  puppet = @chosen_puppet else return
  @picked = puppet.part_near(place, 0.07 * @closeup.width())?.id
}

// With no role, the mark goes back to being guessed.
pub fn correct_picked(role: Role?) {
  if @picked_part is some(part) { change_chosen([:correct(part.id, role)]) }
}

pub fn erase_picked() {
  if @picked_part is some(part) { change_chosen([:erase(part.id)]) }
}

// Gives the picked mark, or else all that the chosen face has.
pub fn give(to: Int, way: Way) {
  lot = if @picked_part is some(part) { Lot.mark(part.id) } else { Lot.all_of(@chosen) }
  change_chosen([:give(lot, to, way)])
  if @chosen_puppet is none { choose(to) }
}

pub fn doodle_chosen() {
  seed = Random.below(1_000_000)
  draw_on_chosen(doodles.doodle(doodles.random_looks(seed), @closeup_spot, seed))
  choose(@chosen)
}

// If another tab has given the face's number to someone else, the lines begin a face of their own.
// If it has only moved them, the lines go along.
fn draw_on_chosen(lines: [Line]) {
  keep_frame()
  seen = welcome.picture
  welcome.catch_up()
  if is_someone_else(@chosen, welcome.picture, seen) { @chosen = welcome.picture.unused_face() }
  missed = shift_since(@chosen, welcome.picture, seen)
  welcome.change(lines.map(line => if @is_holding {
    Edit.draw_held(@chosen, shifted(line.stroke, missed), line.ink)
  } else {
    Edit.draw(@chosen, shifted(line.stroke, missed), line.ink)
  }))
}

fn room_for(wanted: Point) -> Point {
  moving.within_room(welcome.picture.marks_of(@chosen), wanted)
}

pub fn move_chosen(wanted: Point) {
  offset = room_for(wanted)
  if offset != Point {} { change_chosen([:shift(@chosen, offset)]) }
}

pub fn set_dragging(is_on: Bool) {
  @drag = if is_on { Point {} } else { none }
}

pub fn drag_by(wanted: Point) {
  if @drag is not none { @drag = wanted }
}

pub fn set_family(face: Int, is_family: Bool) { welcome.change([:set_family(face, is_family)]) }

pub fn erase_chosen() { change_chosen([:erase_face(@chosen)]) }

fn change_chosen(edits: [Edit]) {
  keep_frame()
  welcome.change(edits)
}

pub fn clear_hall() {
  faces = welcome.crowd.map(person => person.face) + welcome.banners
  welcome.change(faces.map(face => Edit.erase_face(face)))
  begin_face()
}
