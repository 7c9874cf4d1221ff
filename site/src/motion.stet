// Everything that changes from one frame to the next.
import ./cast
import ./hall { Place }
import ./moods
import ./pose { Pose, full, rest }
import ./studio
import ./welcome

// These are in hall units a second.
const strolling = 520
const hurrying = 9000

// A change of expression takes about this many milliseconds to get most of the way.
const settling_time = 150

pub var place: Place = hall.doors
var goal: Place = hall.doors
var speed = hurrying

// While this is on, every face is at rest.
pub var is_still = false

// The faces also rest for the pen, and for a moment after it lifts, so that marks land where
// they're aimed.
const pause_between_strokes = 1200
var is_pen_down = false
var resting_until = 0

var poses = Map<Int, Pose>()
pub var rehearsed = rest
var time: Size = 0

pub live is_out = moods.is_out(@place)
live is_strolling = @speed == strolling and @goal != @place
pub live found_count = welcome.crowd.count(it => moods.has_found(it.x(), it.is_family, @place))

pub fn pose_of(face: Int) -> Pose { cast.pose_in(@poses, face) }

pub fn set_still(is_on: Bool) {
  @is_still = is_on
  if is_on { studio.rehearse(:rest) }
}

pub fn set_pen_down(is_down: Bool) { @is_pen_down = is_down }

pub fn lead_to(x: Int) {
  @goal = x.clamp(hall.doors, hall.far_end)
  @speed = hurrying
}

pub fn lead_by(distance: Int) {
  lead_to((if @is_strolling { @place } else { @goal }) + distance)
}

pub fn stroll_past() {
  @goal = hall.far_end
  @speed = strolling
}

task animate {
  var last_frame = await Window.next_frame()
  loop {
    now = await Window.next_frame()

    // A hidden tab gets no frames, so a long gap counts as a short one.
    advance((now - last_frame).round().to_int_clamped(1, 100))
    last_frame = now
  }
}

fn advance(milliseconds: Size) {
  @time += milliseconds
  stride = max(1, @speed * milliseconds / 1000)
  @place = @goal.clamp(@place - stride, @place + stride)

  if @is_pen_down { @resting_until = @time + pause_between_strokes }
  frame = cast.Frame {
    place: @place,
    time: @time,
    pace: min(full * milliseconds / settling_time, full),
    is_resting: @is_still or @time < @resting_until,
    is_calm: Window.matches_media("(prefers-reduced-motion: reduce)"),
  }

  @poses = cast.next_poses(@poses, studio.shown_crowd, frame)
  @rehearsed = @rehearsed.toward(studio.rehearsal.pose(@time), frame.pace)
}
