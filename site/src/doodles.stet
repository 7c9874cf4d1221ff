// The page's own doodles, for the first crowd and for anyone who'd rather not draw. They're only
// strokes, and their roles are guessed like anyone else's.
import math { tau }
import random
import ./drawing { Ink, Stroke }
import ./figures { Figure, arc, bow, dot, lines, oval, traced }
import ./geometry { Vector }
import ./pen

// Every figure here fits a head that's 440 wide and 500 tall, with its middle at 0.
pub type Outline = round | long | square
pub type Hair = curls | spikes | bob | bun | cap | tuft
pub type Eyes = dots | rings | almonds | dashes
pub type Brows = arched | level | bushy
pub type Nose = hook | button | cup
pub type Mouth = flat | wavy | gasp | lips | smirk

pub data Looks {
  outline: Outline,
  hair: Hair,
  hair_ink: Ink,
  eyes: Eyes,
  brows: Brows,
  nose: Nose,
  mouth: Mouth,
}

pub data Line { stroke: Stroke, ink: Ink }

pub fn random_looks(seed: Int) -> Looks {
  var rng = random.new(seed)
  Looks {
    outline: Outline.all[rng.below(Outline.all.size)],
    hair: Hair.all[rng.below(Hair.all.size)],
    hair_ink: Ink.all[rng.below(Ink.all.size)],
    eyes: Eyes.all[rng.below(Eyes.all.size)],
    brows: Brows.all[rng.below(Brows.all.size)],
    nose: Nose.all[rng.below(Nose.all.size)],
    mouth: Mouth.all[rng.below(Mouth.all.size)],
  }
}

// Draws a face round `center`, with a hand whose wobble depends on the seed.
pub fn doodle(looks: Looks, center: Vector, seed: Int) -> List<Line> {
  features = [outline(looks.outline)]
    + both_sides(eye(looks.eyes))
    + both_sides([brow(looks.brows)])
    + [nose(looks.nose)]
    + mouth(looks.mouth)
  inked = features.map(figure => (figure, Ink.black))
    + hair(looks.hair).map(figure => (figure, looks.hair_ink))

  var rng = random.new(seed), drawn = List<Line>()
  for (figure, ink) in inked {
    phase = tau * rng.float()
    places = figure.map(place => center + place + wobble(place, phase))
    drawn.push(Line { stroke: pen.stroke_through(places), ink })
  }

  drawn
}

fn wobble(place: Vector, phase: F64) -> Vector {
  Vector { x: (place.y / 47.0 + phase).sin(), y: (place.x / 39.0 + 2.0 * phase).sin() } * 4.0
}

// The figures for the right of the face, and their mirror images.
fn both_sides(right: [Figure]) -> List<Figure> {
  right.map(figure => figure.map(place => Vector { x: -place.x, y: place.y })) + right
}

fn outline(kind: Outline) -> Figure {
  match kind {
    :round => oval(0.0, 0.0, 460.0, 470.0)
    :long => oval(0.0, 0.0, 410.0, 520.0)
    :square => oval(0.0, 0.0, 2.0, 2.0).map(place => {
      Vector { x: 210.0 * squared_off(place.x), y: 245.0 * squared_off(place.y) }
    })
  }
}

fn squared_off(across: F64) -> F64 { across.abs().pow(0.68).copysign(across) }

fn eye(kind: Eyes) -> List<Figure> {
  match kind {
    :dots => [dot(80.0, -25.0)]
    :rings => [oval(82.0, -25.0, 112.0, 116.0), dot(82.0, -22.0)]
    :almonds => [bow(85.0, -20.0, 120.0, -44.0), bow(85.0, -20.0, 120.0, 34.0), dot(85.0, -24.0)]
    :dashes => [lines([(76.0, -50.0), (78.0, -25.0), (77.0, 0.0)])]
  }
}

fn brow(kind: Brows) -> Figure {
  match kind {
    :arched => bow(85.0, -108.0, 90.0, -18.0)
    :level => bow(85.0, -114.0, 80.0, -4.0, slope: 8.0)
    :bushy =>
      lines([(42.0, -108.0), (68.0, -128.0), (78.0, -108.0), (104.0, -128.0), (128.0, -108.0)])
  }
}

fn nose(kind: Nose) -> Figure {
  match kind {
    :hook => lines([(4.0, 5.0), (-12.0, 40.0), (-26.0, 68.0), (12.0, 72.0)])
    :button => oval(0.0, 52.0, 48.0, 40.0)
    :cup => bow(0.0, 48.0, 56.0, 22.0)
  }
}

fn mouth(kind: Mouth) -> List<Figure> {
  match kind {
    :flat => [bow(0.0, 138.0, 140.0, 0.0)]
    :wavy => [
      traced(24, at => Vector { x: 160.0 * at - 80.0, y: 138.0 + 9.0 * (2.5 * tau * at).sin() }),
    ]
    :gasp => [oval(0.0, 145.0, 80.0, 62.0)]
    :lips => [bow(0.0, 138.0, 140.0, -14.0), bow(0.0, 138.0, 140.0, 30.0)]
    :smirk => [bow(8.0, 134.0, 130.0, 8.0, slope: -22.0)]
  }
}

fn hair(kind: Hair) -> List<Figure> {
  match kind {
    :curls => [traced(190, at => over_the_top(at, 262.0) + heading(12.0 * at) * 44.0)]
    :spikes => [
      traced(14, at => over_the_top(0.14 + 0.72 * at, 282.0 - 48.0 * (7.0 * tau * at).cos())),
    ]
    :bob => both_sides([0.0, 30.0, 60.0].map(out => {
      arc(0.0, 30.0, 470.0 + 1.6 * out, 560.0 + out, -0.25, 0.09)
    })) + both_sides([arc(205.0, -255.0, 410.0, 230.0, 0.5, 0.27)])
    :bun => [traced(90, at => Vector { y: -330.0 } + heading(3.0 * at) * (20.0 + 66.0 * at))]
      + both_sides([
        arc(190.0, -250.0, 380.0, 210.0, 0.5, 0.26),
        arc(222.0, 10.0, 70.0, 100.0, -0.27, 0.27),
      ])
    :cap => [
      arc(0.0, -205.0, 400.0, 290.0, 0.5, 1.0),
      bow(60.0, -200.0, 560.0, -14.0),
      oval(0.0, -368.0, 40.0, 36.0),
    ]
    :tuft => [-1.0, 0.0, 1.0].map(lean => {
      traced(8, at => Vector {
        x: lean * (30.0 + 60.0 * at * at) + 14.0 * at,
        y: -235.0 - 105.0 * at,
      })
    }) + both_sides([arc(222.0, 10.0, 70.0, 100.0, -0.27, 0.27)])
  }
}

fn heading(turns: F64) -> Vector { Vector { x: (tau * turns).cos(), y: (tau * turns).sin() } }

// A place on the half circle that goes from the left ear, at 0, to the right, at 1.
fn over_the_top(along: F64, radius: F64) -> Vector { heading(0.5 + along / 2.0) * radius }
