import ./puppet { head_motion }

fn head_at(x: F64, y: F64, radius: F64) -> Area {
  Area.centered(Vector { x, y }, 2.0 * radius, 2.0 * radius)
}

fn Arm.length(self) -> F64 { @shoulder.distance_to(@hand) }

test "a grown-up's arms are as long as ever, and a child's are shorter in proportion" {
  (radius, length) = each((300.0, 345.0), (200.0, 345.0), (90.0, 155.25))
  pose = Pose { delight: each(0, 500, full) }
  arm = Build.of(head_at(2000.0, 900.0, radius), pose).free_arm(each(-1, 1), pose)
  expect arm.length().is_near(length, 0.01)
}

test "the chin stays over the neck, whatever the head's size and pose" (size: u8, pose: Pose) {
  head = head_at(2000.0, 900.0, 40.0 + F64(size))
  (build, motion) = (Build.of(head, pose), head_motion(pose, stature(head)))

  // A grown-up's neck is 90 wide, and reaches 70 above its place.
  expect F64(motion.x).abs() < 30.0 * build.scale
  expect head.bottom + F64(motion.y) > build.neck.y - 40.0 * build.scale
}

test "both hands are in the hall, wherever someone stands" (x: u8, y: u8, size: u8, pose: Pose) {
  head = head_at(4000.0 - 15.0 * F64(x), 6.0 * F64(y), 40.0 + F64(size))
  build = Build.of(head, pose)
  hand = build.free_arm(each(-1, 1), pose).hand
  expect hall.whole.covers(Area.centered(hand, 112.0 * build.scale, 112.0 * build.scale))
}

test "a hand that's drawn in at the far end still waves, clear of the head" {
  hands = [0, full].map(lift => {
    pose = Pose { delight: full, lift }
    Build.of(head_at(3720.0, 900.0, 220.0), pose).free_arm(1, pose).hand
  })

  expect hands[0].y - hands[1].y > 80.0
  expect hands.all(hand => hand.distance_to(Vector { x: 3720.0, y: 900.0 }) > 220.0 + hand_radius)
}
