// An expression, as how much there is of each of the things that a face can do.

pub const full = 1000

pub type Amount = Int where 0 <= it <= full

// Negative is to the left, or up.
pub type Swing = Int where -full <= it <= full

pub data Pose {
  look_x: Swing = 0,
  look_y: Swing = 0,
  blink: Amount = 0,
  search: Amount = 0,
  worry: Amount = 0,
  delight: Amount = 0,
  tilt: Swing = 0,
  lift: Amount = 0,
}

pub const rest = Pose {}

// The pose that's a step nearer to the target. A `pace` of `full` gets all the way there.
pub fn Pose.toward(self, target: Pose, pace: Amount) -> Pose {
  // Every step gets nearer, so a face really comes to rest, and doesn't just get close to it.
  claim is_nearer(result, self, target)
  claim if @delight == 0 and target.delight == 0 { result.delight == 0 }

  // Eyes dart, and everything else follows.
  quick = min(3 * pace, full)
  Pose {
    look_x: approach(@look_x, target.look_x, quick),
    look_y: approach(@look_y, target.look_y, quick),
    blink: approach(@blink, target.blink, min(5 * pace, full)),
    search: approach(@search, target.search, pace),
    worry: approach(@worry, target.worry, pace),
    delight: approach(@delight, target.delight, pace),
    tilt: approach(@tilt, target.tilt, pace),
    lift: approach(@lift, target.lift, quick),
  }
}

pub spec fn is_nearer(after: Pose, before: Pose, target: Pose) -> Bool {
  after == target or distance(after, target) < distance(before, target)
}

spec fn distance(from: Pose, to: Pose) -> Int {
  (from.look_x - to.look_x).abs()
    + (from.look_y - to.look_y).abs()
    + (from.blink - to.blink).abs()
    + (from.search - to.search).abs()
    + (from.worry - to.worry).abs()
    + (from.delight - to.delight).abs()
    + (from.tilt - to.tilt).abs()
    + (from.lift - to.lift).abs()
}

fn approach(from: Swing, to: Swing, pace: Amount) -> Swing {
  claim if from < to { from < result <= to }
  claim if from > to { to <= result < from }
  claim if from == to { result == to }

  gap = (to - from).abs()
  step = min(gap, max(1, gap * pace / full))
  if to < from { from - step } else { from + step }
}

test "any pose comes to rest within a second of frames" (start: Pose) {
  var pose = start
  for _ in 0..60 { pose = pose.toward(rest, 120) }
  expect pose == rest
}
