import random
import ./drawing { Mark, Role }
import ./figures { Figure, bow, dot, lines, oval }
import ./helpers { marks_from }

const outline = oval(0.0, 0.0, 400.0, 480.0)
const dots: List<Figure> = [dot(-75.0, -40.0), dot(75.0, -40.0)]
const rings: List<Figure> = [oval(-75.0, -40.0, 120.0, 110.0), oval(75.0, -40.0, 120.0, 110.0)]

fn parts(features: [Figure]) -> List<Part> {
  (Puppet.of(marks_from([outline] + features)) else panic("It has a head.")).parts
}

// How much lower the middle of a line is than its ends.
fn sag(points: [Point]) -> Int {
  points[points.size / 2].y - (points[0].y + points[points.size - 1].y) / 2
}

test "any mouth smiles in delight and droops in worry" {
  drawn_sag = each(-50.0, -15.0, 0.0, 25.0, 70.0)
  mouth = parts(dots + [bow(0.0, 120.0, 150.0, drawn_sag)])[3]
  expect sag(mouth.posed(Pose { delight: full })) > max(50, sag(mouth.home) + 15)
  expect sag(mouth.posed(Pose { worry: full })) < min(-18, sag(mouth.home))
}

test "a smile doesn't hang past the chin" {
  mouth = parts(dots + [bow(0.0, 200.0, 150.0, -20.0)])[3]
  expect mouth.role == :mouth and Area.around(mouth.posed(Pose { delight: full })).bottom < 225.0
}

test "a zigzag mouth is still a zigzag when it smiles" {
  zigzag = lines(List.filled_by(9, i => (F64(i - 4) * 20.0, 120.0 + F64(i % 2) * 25.0)))
  smile = parts(dots + [zigzag])[3].posed(Pose { delight: full })
  rises = List.filled_by(smile.size - 1, i => smile[i + 1].y - smile[i].y)
  corners = List.filled_by(rises.size - 1, i => rises[i] * rises[i + 1]).count(turn => turn < 0)
  expect corners >= 5
}

test "a blink shuts any eye, whatever else it's doing" (delight: pose.Amount) {
  eyes = each(dots, rings, [-75.0, 75.0].map(x => lines([(x, -80.0), (x, 0.0)])))
  shut = Area.around(parts(eyes)[1].posed(Pose { blink: full, delight }))
  expect shut.height() <= 14.0 and shut.width() >= 45.0
}

test "a pupil looks the way it's told, and stays in its eye" (
  look_x: pose.Swing,
  look_y: pose.Swing,
) {
  face = parts(rings + dots)
  eye = Area.around(face[1].posed(Pose { look_x, look_y }))
  pupil = Area.around(face[3].posed(Pose { look_x, look_y }))
  expect eye.joined(pupil) == eye
  if look_x.abs() > 200 {
    expect (pupil.center().x - eye.center().x) * F64(look_x) > 0.0
  }
}

test "worry lifts the inner end of each brow" {
  face = parts(dots + [bow(-75.0, -105.0, 80.0, 0.0), bow(75.0, -105.0, 80.0, 0.0)])
  (left, right) = (face[3].posed(Pose { worry: full }), face[4].posed(Pose { worry: full }))
  expect left[left.size - 1].y < left[0].y - 25 and right[0].y < right[right.size - 1].y - 25
}

test "two eyes that touch blink separately" {
  face = parts([oval(-55.0, -40.0, 120.0, 120.0), oval(55.0, -40.0, 120.0, 120.0)])
  expect Area.around(face[1].posed(Pose { blink: full })).center().x.is_near(-55.0, 3.0)
}

test "the pupils of two eyes that touch each stay in their own" {
  touching = [-60.0, 60.0].map(x => oval(x, -40.0, 124.0, 140.0))
  face = parts(touching + [dot(-40.0, -40.0), dot(40.0, -40.0)])
  pose = Pose { look_x: each(-full, full) }
  for side in [1, 2] {
    eye = Area.around(face[side].posed(pose))
    expect eye.joined(Area.around(face[side + 2].posed(pose))) == eye
  }
}

test "a blink shuts an eye whose lids don't quite meet" {
  face =
    parts([-80.0, 80.0].flat_map(x => [bow(x, -44.0, 110.0, -40.0), bow(x, -36.0, 110.0, 35.0)]))
  expect face[1].role == :eye and face[2].role == :eye
  expect Area.around(face[1..3].flat_map(lid => lid.posed(Pose { blink: full }))).height() <= 14.0
}

// A ring or two lids, which may not quite meet, with a pupil and up to two lashes on the outer
// side.
fn any_eye(edit rng: random.Rng, x: F64, width: F64) -> List<(Role, Figure)> {
  (height, gap) = (70.0 + 60.0 * rng.float(), 8.0 * rng.float())
  rim: List<Figure> = if rng.chance(0.5) {
    [oval(x, 0.0, width, height)]
  } else {
    [bow(x, -gap, width, -height / 2.0), bow(x, gap, width, height / 2.0)]
  }

  lashes = List.filled_by(rng.below(3), i => {
    root = x + x.sign() * width * (0.25 + 0.2 * F64(i))
    lines([(root, -0.3 * height), (root + x.sign() * 30.0, -0.3 * height - 30.0)])
  })

  pupil = dot(x + 0.5 * width * (rng.float() - 0.5), 0.5 * height * (rng.float() - 0.5))
  (rim + lashes).map(figure => (Role.eye, figure)) + [(Role.pupil, pupil)]
}

fn parts_but_head(marks: [Mark]) -> List<Part> {
  face = Puppet.of(marks) else panic("It has a head.")
  face.parts.filter(part => part.role != :head).sorted_by(part => part.id)
}

test "an eye shuts as one, and acts the same whatever is beside it and in whatever order" (
  seed: u32,
) {
  var rng = random.new(seed)
  width = 100.0 + 40.0 * rng.float()
  x = width * (0.45 + 0.3 * rng.float())
  (left, right) = (any_eye(edit rng, -x, width), any_eye(edit rng, x, width))
  drawn = [(Role.head, outline)] + left + right
  var marks = marks_from(drawn.map(it => it.1))
  for i, it in drawn { marks[i].correction = it.0 }

  alone = [marks[1..=left.size].list(), marks[left.size + 1..].list()].map(eye => {
    parts_but_head([marks[0]] + eye)
  })

  for eye in alone {
    expect Area.around(eye.flat_map(part => part.posed(Pose { blink: full }))).height() <= 14.0
  }

  rng.shuffle(edit marks)
  expect parts_but_head(marks) == alone[0] + alone[1]
}

test "no pose throws a mark far from where it was drawn, whatever its role" (
  scribbles: List<(Role?, i8, i8, List<(i8, i8)>)>,
  pose: Pose,
) {
  drawn = scribbles.map(((_, x, y, more)) => {
    lines(([(x, y)] + more).map(((across, down)) => (F64(across), F64(down))))
  })

  var marks = marks_from([outline] + drawn)
  for i, scribble in scribbles { marks[i + 1].correction = scribble.0 }
  for part in (Puppet.of(marks) else panic("It has a head.")).parts {
    for i, point in part.posed(pose) {
      expect point.vector().distance_to(part.home[i].vector()) < 600.0
    }
  }
}
