import ./geometry { Point }
import ./helpers { couple }

const head = Area.centered(Vector { x: 1500.0, y: 900.0 }, 400.0, 400.0)
const sign = Area { left: 1800.0, top: 500.0, right: 2400.0, bottom: 900.0 }

fn pinned_on_left(held: Area?) -> Pin { Pin {}.crop(couple(), 1, head, held).pinned(couple()) }

test "a pinned crop stays put while the head grows, shrinks or is erased" {
  pin = pinned_on_left(none)
  changed = each(some(head.grown(300.0)), head.grown(-100.0), none)
  expect pin.crop(couple(), 1, changed, none).shown == pin.shown
}

test "a head that turns out to be elsewhere has the crop fitted to it" {
  elsewhere = head.shifted(Point { x: 400 })
  crop = pinned_on_left(none).crop(couple(), 1, elsewhere, none)
  expect crop.shown.width() == 640.0 and crop.head_spot().distance_to(elsewhere.center()) < 0.01
}

test "a crop that's widened for a sign stays put until the sign outgrows it" {
  pin = pinned_on_left(sign)
  expect pin.crop(couple(), 1, head, sign.grown(50.0)).shown == pin.shown
  expect pin.crop(couple(), 1, head, sign.grown(500.0)).shown.covers(sign.grown(500.0))
  expect pin.crop(couple(), 1, head, none).shown == pin.round_head
}
