// Figures, drawings and ways to read them back, for the tests of any subject.
import math { tau }
import ./doodles
import ./drawing { Drawing, Mark, Stroke }
import ./figures { Figure, arc, bow, dot, lines, oval, traced }
import ./geometry { Point, Vector }
import ./hall
import ./holding { Load }
import ./outlines { Outline }
import ./pen
import ./placing { place_stroke }
import ./reading { read_face }
import ./sample

// The marks of one face, with ids that count from 0.
pub fn marks_from(drawn: [Figure]) -> List<Mark> {
  List.filled_by(drawn.size, id => Mark { id, face: 1, stroke: pen.stroke_through(drawn[id]) })
}

pub fn circle(x: F64, y: F64, radius: F64) -> Figure { oval(x, y, 2.0 * radius, 2.0 * radius) }

// It's one stroke, from the notch round to the notch.
pub fn heart(x: F64, y: F64, width: F64, height: F64) -> Figure {
  traced(90, along => {
    wave = [1.0, 2.0, 3.0, 4.0].map(times => (times * tau * along).cos())
    up = 13.0 * wave[0] - 5.0 * wave[1] - 2.0 * wave[2] - wave[3] + 2.5
    Vector { x: x + width / 2.0 * (tau * along).sin().powi(3), y: y - height * up / 29.0 }
  })
}

// A circle, two taps and a smile, in that order.
pub fn smiley(x: F64, y: F64, radius: F64) -> List<Figure> {
  [
    circle(x, y, radius),
    dot(x - 0.35 * radius, y - 0.2 * radius),
    dot(x + 0.35 * radius, y - 0.2 * radius),
    bow(x, y + 0.4 * radius, 0.8 * radius, 0.2 * radius),
  ]
}

pub const smiley_roles = "head eye eye mouth"

// A circle, one large eye and a smile.
pub fn cyclops(x: F64) -> List<Figure> {
  [circle(x, 900.0, 200.0), circle(x, 850.0, 50.0), smiley(x, 900.0, 200.0)[3]]
}

// Part of a circle that goes over the top, and whose ends are `gap` apart at the bottom.
pub fn hood(x: F64, y: F64, radius: F64, gap: F64) -> Figure {
  half = (gap / (2.0 * radius)).asin() / tau
  arc(x, y, 2.0 * radius, 2.0 * radius, 0.25 + half, 1.25 - half)
}

// Two large rings, a tap in each, a nose and a smile, for a head of radius 400 at (2000, 900).
pub const wide_eyed: List<Figure> = [
  circle(1870.0, 800.0, 110.0),
  circle(2130.0, 800.0, 110.0),
  dot(1870.0, 800.0),
  dot(2130.0, 800.0),
  lines([(2000.0, 900.0), (2000.0, 970.0)]),
  bow(2000.0, 1050.0, 300.0, 80.0),
]

// A scribble of hair with this many points, which goes to and fro over a head at `x`.
pub fn long_scribble(x: Int, size: Size) -> Stroke {
  List.filled_by(size, i => Point { x: x - 200 + i * 37 % 400, y: 600 + i * 11 % 150 })
}

pub fn place(edit picture: Drawing, stroke: Stroke) {
  placing = place_stroke(picture, hall.crowd_of(picture), stroke, :black)
  picture.apply_all(placing.edits)
}

// Draws the figures straight into the hall.
pub fn draw(edit picture: Drawing, drawn: [Figure]) {
  for figure in drawn { place(edit picture, pen.stroke_through(figure)) }
}

// Draws the figures into an empty hall, and gives the face that each one ends up in.
pub fn faces(drawn: [Figure]) -> List<Int> {
  var picture = Drawing()
  draw(edit picture, drawn)
  picture.marks.map(mark => mark.face)
}

// Puts the figures straight into one face, as the close-up does.
pub fn draw_on(edit picture: Drawing, face: Int, drawn: [Figure]) {
  for figure in drawn {
    picture.apply(:draw(face, pen.stroke_through(figure), :black))
  }
}

// Uses up ids, so that later marks have the same ones as in a drawing with that many more marks.
pub fn skip_ids(edit picture: Drawing, count: Size) {
  for _ in 0..count {
    picture.apply_all([:draw(picture.unused_face(), [Point {}], :black), :erase(picture.next_id)])
  }
}

pub type Kind = smiley | doodle | no_outline | bare_loop

// Adds someone new. A doodle is made from the seed, and any other kind from the radius.
pub fn add_person(
  edit picture: Drawing,
  kind: Kind,
  center: Vector,
  radius: F64 = 200.0,
  seed: Int = 0,
) {
  (face, drawn) = (picture.unused_face(), smiley(center.x, center.y, radius))
  match kind {
    :smiley => draw_on(edit picture, face, drawn)
    :no_outline => draw_on(edit picture, face, drawn[1..])
    :bare_loop => draw_on(edit picture, face, drawn[..1])
    :doodle => sample.add_doodle(edit picture, face, doodles.random_looks(seed), center, seed)
  }
}

// The roles of one face's marks, in the order in which they were drawn.
pub fn roles(picture: Drawing, face: Int) -> Text {
  read_face(picture.marks_of(face)).map(it => it.role.name).join(" ")
}

// Each person's marks, as their ids and roles, in the order of their first marks.
pub fn people_in(picture: Drawing, without: [Int] = []) -> List<List<(Int, Text)>> {
  hall.crowd_of(picture)
    .map(it => it.puppet.parts.filter(part => not without.has(part.id)))
    .filter(parts => not parts.is_empty())
    .map(parts => parts.map(part => (part.id, "{part.role.name}")))
    .sorted()
}

// Two smileys, "the left" and "the right", which are faces 1 and 2.
pub fn couple() -> Drawing {
  var picture = Drawing()
  draw(edit picture, smiley(1500.0, 900.0, 200.0) + smiley(3000.0, 900.0, 200.0))
  picture
}

// The couple, but with the left's number gone to a stranger.
pub fn couple_with_left_replaced() -> Drawing {
  var picture = couple()
  picture.apply(:erase_face(1))
  draw(edit picture, smiley(1100.0, 600.0, 200.0))
  picture.apply(:merge(3, 1))
  picture
}

// A box that says HI, between the couple.
pub const placard: List<Figure> = [
  lines([(1800.0, 500.0), (2400.0, 500.0), (2400.0, 900.0), (1800.0, 900.0), (1800.0, 500.0)]),
  lines([(1920.0, 600.0), (1920.0, 800.0)]),
  lines([(2060.0, 600.0), (2060.0, 800.0)]),
  lines([(2240.0, 600.0), (2240.0, 800.0)]),
  lines([(1920.0, 700.0), (2060.0, 700.0)]),
]

pub fn hold(edit picture: Drawing, face: Int, drawn: [Figure]) {
  for figure in drawn {
    picture.apply(:draw_held(face, pen.stroke_through(figure), :black))
  }
}

pub fn loads(picture: Drawing) -> List<Load> { holding.loads_of(picture, hall.crowd_of(picture)) }

// The load that these figures make, if the left of the couple holds them.
pub fn load_from(held: [Figure]) -> Load {
  var picture = couple()
  hold(edit picture, 1, held)
  loads(picture)[0]
}

pub fn papers(held: [Figure]) -> List<Outline> { load_from(held).papers }

pub type Subject = face | ring | eyes | smile | streak
pub data Sketch { subject: Subject, across: i8, down: i8, size: u8 }

// They're drawn close together, so that they often join, gather and part.
pub fn figures_of(sketch: Sketch) -> List<Figure> {
  (x, y) = (2000.0 + 4.0 * F64(sketch.across), 800.0 + 2.0 * F64(sketch.down))
  radius = 70.0 + 1.5 * F64(sketch.size)
  face = smiley(x, y, radius)
  match sketch.subject {
    :face => face
    :ring => face[..1]
    :eyes => face[1..3]
    :smile => face[3..]
    :streak => [bow(x, y, radius, 0.0)]
  }
}
