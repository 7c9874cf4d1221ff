// Every expression, on every kind of mark, in faces of any looks and size.
import ./doodles { Looks, doodle }
import ./drawing { Mark, Role }
import ./figures
import ./pen
import ./pose { Pose, full }
import ./puppet { Part, Puppet }

table Expression | pose: Pose {
  left           | Pose { look_x: -full }
  right          | Pose { look_x: full }
  up             | Pose { look_y: -full }
  down           | Pose { look_y: full }
  blink          | Pose { blink: full }
  search         | Pose { search: full }
  worry          | Pose { worry: full }
  delight        | Pose { delight: full }
}

// What someone who's watching would see a mark do.
type Deed =
  | stays
  | goes_left
  | goes_right
  | rises
  | drops
  | shuts
  | widens
  | arches
  | slants
  | purses
  | frowns
  | smiles

table deed_of(role: Role, expression: Expression) -> Deed {
  :head or :extra | _                   => :stays
  :held           | _                   => :stays
  _               | :left               => :goes_left
  _               | :right              => :goes_right
  _               | :up                 => :rises
  _               | :down               => :drops
  :nose           | _                   => :stays
  :eye or :pupil  | :blink              => :shuts
  :eye or :pupil  | :search             => :widens
  :eye or :pupil  | :worry              => :drops
  :eye            | :delight            => :arches
  :pupil          | :delight            => :rises
  :brow           | :blink              => :drops
  :brow           | :search or :delight => :rises
  :brow           | :worry              => :slants
  :mouth          | :blink              => :stays
  :mouth          | :search             => :purses
  :mouth          | :worry              => :frowns
  :mouth          | :delight            => :smiles
}

// A doodle at `percent` of its usual size. Its marks keep the roles that they have at that size.
fn doodled(looks: Looks, seed: Int, percent: Int) -> Puppet {
  drawn = doodle(looks, Vector {}, seed)
  marks = List.filled_by(drawn.size, id => Mark { id, face: 1, stroke: drawn[id].stroke })
  scaled = reading.read_face(marks).map(it => Mark {
    ..it.mark,
    stroke: it.mark.stroke.map(at => Point { x: at.x * percent / 100, y: at.y * percent / 100 }),
    correction: it.role,
  })

  Puppet.of(scaled) else panic("A doodle has marks.")
}

fn mean(numbers: [F64]) -> F64 { numbers.sum() / F64(numbers.size) }

// Distances are in hundredths of the head's height, and half of one is enough to see.
fn does(deed: Deed, part: Part, posed: [Point], head: Area) -> Bool {
  unit = head.height() / 100.0
  (drawn, shown) = (Area.around(part.home), Area.around(posed))
  moves = List.filled_by(posed.size, i => (posed[i].vector() - part.home[i].vector()) / unit)

  // How far each point drops, from the middle of the mark out, and from the nose out.
  drops = List.filled_by(posed.size, i => (F64(posed[i].x), moves[i].y))
  by_middle =
    drops.sorted_by(it => (it.0 - shown.center().x).abs().to_int_clamped()).map(it => it.1)
  by_nose = drops.sorted_by(it => (it.0 - head.center().x).abs().to_int_clamped()).map(it => it.1)

  // It's an even number, so that both ends of a short line count.
  third = 2 * max(posed.size / 6, 1)
  dip = mean(by_middle[..third]) - mean(by_middle[posed.size - third..])

  match deed {
    :stays => posed == part.home
    :goes_left => moves.all(it => it.x < -3.0 and it.y == 0.0)
    :goes_right => moves.all(it => it.x > 3.0 and it.y == 0.0)
    :rises => moves.all(it => it.y < -1.5)
    :drops => moves.all(it => it.y >= 0.0) and mean(moves.map(it => it.y)) > 0.5
    :shuts => shown.height() < 4.0 * unit and shown.height() < 0.7 * drawn.height()
    :widens => shown.height() > 1.05 * drawn.height()
    :arches => dip < -0.5
    :slants => by_nose[0] < -4.0 and by_nose[posed.size - 1] > 2.0
    :purses => shown.width() < 0.8 * drawn.width()
    :frowns => dip < -0.5 and shown.width() < drawn.width()
    :smiles => dip > 3.0 and shown.width() > 1.2 * drawn.width()
  }
}

fn expect_each_mark_acts(face: Puppet) {
  for part in face.parts {
    missed = Expression.all.filter(it => {
      not does(deed_of(part.role, it), part, part.posed(it.pose), face.head)
    })

    expect missed.map(it => "{part.role.name} in {it.name}") == []
  }
}

test "each mark does its part in each expression" (looks: Looks, seed: u16) {
  expect_each_mark_acts(doodled(looks, seed, each(50, 100, 200)))
}

test "a mark of a thousand points is bent as a short one is" {
  face = doodled(doodles.random_looks(1), 1, 100)
  marks = face.parts.map(part => Mark {
    id: part.id,
    face: 1,
    stroke: List.filled_by(1000, i => part.home[i * part.home.size / 1000]),
    correction: part.role,
  })

  expect_each_mark_acts(Puppet.of(marks) else panic("It has marks."))
}

fn kink(points: [Point], i: Int) -> Int { points[i - 1].y - 2 * points[i].y + points[i + 1].y }

// A smile that's the page's own would be the same whatever wobble the mouth was drawn with.
test "a smile keeps every wobble of the line that was drawn" (wobbles: [i8; 21]) {
  stroke = List.filled_by(21, i => Point { x: 10 * i - 100, y: 120 + Int(wobbles[i]) / 8 })
  outline = pen.stroke_through(figures.oval(0.0, 0.0, 400.0, 480.0))
  face = Puppet.of([
    Mark { id: 0, face: 1, stroke: outline, correction: :head },
    Mark { id: 1, face: 1, stroke, correction: :mouth },
  ]) else panic("It has marks.")

  smile = face.parts[1].posed(Pose { delight: full })
  for i in 1..20 { expect (kink(smile, i) - kink(stroke, i)).abs() <= 4 }
}
