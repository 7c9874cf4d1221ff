import ./drawing { Mark }
import ./reading { read_face }

// The features are drawn first and in a known order, so every mark's true role is known.
fn expect_read_as_meant(looks: Looks, seed: Int) {
  drawn = doodle(looks, Vector { x: 1000.0, y: 900.0 }, seed)
  marks = List.filled_by(drawn.size, id => Mark { id, face: 1, stroke: drawn[id].stroke })
  one_eye = match looks.eyes {
    :dots | :dashes => "eye "
    :rings => "eye pupil "
    :almonds => "eye eye pupil "
  }

  lips = if looks.mouth == :lips { "mouth mouth" } else { "mouth" }
  meant = "head {one_eye}{one_eye}brow brow nose {lips}" + " extra".repeat(hair(looks.hair).size)
  expect read_face(marks).map(it => it.role.name).join(" ") == meant
}

test "every doodle is read as it was meant" (looks: Looks, seed: u16) {
  expect_read_as_meant(looks, seed)
}

test "a long face's nose isn't taken for a lash" {
  looks = Looks {
    outline: :long,
    hair: :cap,
    hair_ink: :brown,
    eyes: :rings,
    brows: :level,
    nose: :hook,
    mouth: :wavy,
  }

  expect_read_as_meant(looks, 128)
}

test "different seeds give different looks" {
  expect Set.of(List.filled_by(20, seed => "{random_looks(seed).hair.name}")).size >= 4
}
