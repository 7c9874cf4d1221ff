// Brings every face in the hall one frame nearer to the pose that it wants.
import ./drawing { traveler }
import ./hall { Person, Place }
import ./moods
import ./pose { Amount, Pose, full, is_nearer, rest }

// What the faces act on in one frame. `is_calm` is for people who have asked for less motion.
pub data Frame { place: Place, time: Size, pace: Amount, is_resting: Bool, is_calm: Bool }

// A face that hasn't had a frame yet is at rest.
pub fn pose_in(poses: Map<Int, Pose>, face: Int) -> Pose { poses.get(face) else rest }

pub fn next_poses(poses: Map<Int, Pose>, crowd: [Person], frame: Frame) -> Map<Int, Pose> {
  // While they rest, every face gets nearer to its drawing, and then stays there. That's the
  // traveler's too.
  claim if frame.is_resting {
    every face: Int { is_nearer(pose_in(result, face), pose_in(poses, face), rest) }
  }

  // Otherwise each acts on their own place and their own heart.
  claim if hall.are_distinct(crowd) and not frame.is_resting {
    every person in crowd {
      acts_own_part(person, frame.place, pose_in(poses, person.face), pose_in(result, person.face))
    }
  }

  // The traveler's smile grows once family have found them, and fades until then.
  claim if hall.are_distinct(crowd) and not frame.is_resting {
    is_found = any person in crowd { moods.has_found(person.x(), person.is_family, frame.place) }
    smile_tends_to(
      if is_found { full } else { 0 },
      pose_in(poses, traveler),
      pose_in(result, traveler),
    )
  }

  var next = Map<Int, Pose>()
  next[traveler] =
    step(pose_in(poses, traveler), moods.traveler_pose(crowd, frame.place, frame.time), frame)
  for person in crowd {
    // Each has their own clock, so that they don't all blink and fret together.
    own_time = frame.time + person.face.floor_mod(100) * 4730
    wanted = moods.greeter_pose(person.x(), person.is_family, frame.place, own_time)
    next[person.face] = step(pose_in(poses, person.face), wanted, frame)
  }

  next
}

fn step(from: Pose, wanted: Pose, frame: Frame) -> Pose {
  allowed = if frame.is_calm { Pose { ..wanted, lift: 0, tilt: 0 } } else { wanted }
  from.toward(if frame.is_resting { rest } else { allowed }, frame.pace)
}

// A stranger never begins to smile, family who have been found smile more until they beam, and
// everyone's gaze turns to the traveler's side.
pub spec fn acts_own_part(person: Person, place: Place, before: Pose, after: Pose) -> Bool {
  is_out = place > hall.doors
  (if not person.is_family or not is_out { smile_tends_to(0, before, after) })
    and (if moods.has_found(person.x(), person.is_family, place) {
      smile_tends_to(full, before, after)
    })
    and (if is_out and place < person.x() { after.look_x < 0 or after.look_x < before.look_x })
    and (if is_out and place > person.x() { after.look_x > 0 or after.look_x > before.look_x })
}

pub spec fn smile_tends_to(goal: Int, before: Pose, after: Pose) -> Bool {
  after.delight == goal or (after.delight - goal).abs() < (before.delight - goal).abs()
}
