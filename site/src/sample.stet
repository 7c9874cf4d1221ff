// The crowd that's waiting when the page is first opened.
import ./doodles { Looks, doodle }
import ./drawing { Drawing, traveler }
import ./geometry { Vector }
import ./hall

const traveler_looks = Looks {
  outline: :round,
  hair: :cap,
  hair_ink: :red,
  eyes: :dots,
  brows: :arched,
  nose: :cup,
  mouth: :smirk,
}

const crowd_looks = [
  Looks {
    outline: :square,
    hair: :spikes,
    hair_ink: :blue,
    eyes: :dashes,
    brows: :bushy,
    nose: :hook,
    mouth: :flat,
  },
  Looks {
    outline: :round,
    hair: :curls,
    hair_ink: :brown,
    eyes: :rings,
    brows: :arched,
    nose: :cup,
    mouth: :wavy,
  },
  Looks {
    outline: :round,
    hair: :tuft,
    hair_ink: :orange,
    eyes: :dots,
    brows: :level,
    nose: :button,
    mouth: :gasp,
  },
  Looks {
    outline: :long,
    hair: :bob,
    hair_ink: :green,
    eyes: :almonds,
    brows: :arched,
    nose: :hook,
    mouth: :lips,
  },
]

pub fn first_drawing() -> Drawing {
  var drawing = Drawing()
  add_doodle(edit drawing, traveler, traveler_looks, hall.traveler_spot, seed: 0)
  for i, looks in crowd_looks {
    add_doodle(edit drawing, i + 1, looks, hall.front_row[i], seed: i + 1)
  }

  drawing.apply(:set_family(2, true))
  drawing.apply(:set_family(3, true))
  drawing
}

pub fn add_doodle(edit drawing: Drawing, face: Int, looks: Looks, center: Vector, seed: Int) {
  for line in doodle(looks, center, seed) { drawing.apply(:draw(face, line.stroke, line.ink)) }
}
