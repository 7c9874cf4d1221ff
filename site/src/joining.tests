import random
import ./figures { Figure, arc, bow, dot, lines, oval }
import ./helpers { circle, draw, faces, smiley, wide_eyed }

test "features may come before the head" {
  head = oval(1000.0, 1000.0, 440.0, 500.0)
  expect faces([dot(920.0, 950.0), dot(1080.0, 950.0), bow(1000.0, 1100.0, 150.0, 30.0), head])
    == [1, 1, 1, 1]
}

test "two large eyes become one face when a head goes round them" {
  eyes = [oval(1800.0, 900.0, 240.0, 240.0), oval(2200.0, 900.0, 240.0, 240.0)]
  expect faces(eyes) == [1, 2]
  expect faces([eyes[0], eyes[1], oval(2000.0, 1000.0, 900.0, 900.0)]) == [1, 1, 1]
}

// Two large rings, each with any of a pupil and three lashes, and perhaps a nose and a smile.
fn wide_eyed_features(edit rng: random.Rng) -> List<Figure> {
  radius = 101.0 + 40.0 * rng.float()
  var rings = List<Figure>(), rest = wide_eyed[4..].list()
  for side in [-1.0, 1.0] {
    x = 2000.0 + side * (radius + 10.0 + 50.0 * rng.float())
    rings.push(circle(x, 790.0, radius))
    rest.push(dot(x, 790.0))
    for lean in [-30.0, 0.0, 30.0] {
      rest.push(lines([(x + lean, 795.0 - radius), (x + 1.5 * lean, 750.0 - radius)]))
    }
  }

  rng.shuffle(edit rest)
  rings + rest[..rng.below(rest.size + 1)]
}

test "a head round several unfinished people makes one, who has their hearts" (seed: u32) {
  var rng = random.new(seed), picture = Drawing()
  draw(
    edit picture,
    if rng.chance(0.5) {
      wide_eyed_features(edit rng)
    } else {
      // These are whole heads with anything but a mouth.
      [1780.0, 2220.0].flat_map(x => {
        extras = [dot(x, 905.0), bow(x - 60.0, 810.0, 60.0, 0.0), bow(x + 60.0, 810.0, 60.0, 0.0)]
        (smiley(x, 900.0, 150.0 + 50.0 * rng.float())[..3] + extras)[..rng.between(1, 6)].list()
      })
    },
  )

  (width, turn) = (900.0 + 400.0 * rng.float(), rng.float())
  halves = [turn, turn + 0.5].map(from => arc(2000.0, 900.0, width, width, from, from + 0.5))
  is_in_halves = rng.chance(0.5)
  if is_in_halves { draw(edit picture, halves[..1]) }

  crowd = hall.crowd_of(picture)
  if crowd.any(it => it.puppet.is_finished) { return }
  picture.apply(:set_family(crowd[rng.below(crowd.size)].face, true))
  draw(edit picture, [if is_in_halves { halves[1] } else { oval(2000.0, 900.0, width, width) }])
  expect hall.crowd_of(picture).map(it => it.is_family) == [true]
}
