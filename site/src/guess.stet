// Guesses which of a face's shapes is which, from what each looks like and where it is in the head.
// The person's corrections steer the guesses, so that naming one eye helps to find the other.
import ./drawing { Role }
import ./geometry { Area, Vector }
import ./shape { Shape }

// A loop that's smaller than this isn't taken for a head until it has a face in it.
const smallest_head = 200.0

// The size of the head that's imagined round features that have no outline, at the least.
const plain_head = 420.0

// A shape, with its place and size as fractions of the head. `place` runs from -1 to 1 each way.
data Feature { at: Size, shape: Shape, place: Vector, width: F64, height: F64 }

// The role of each shape, in the same order.
pub fn roles_of(shapes: [Shape]) -> List<Role> {
  claim not result.has(:held)

  var roles = List.filled(shapes.size, Role.extra)
  everything = Area.covering(shapes.map(shape => shape.area)) else return roles
  heads = find_heads(shapes, everything)
  for at in heads {
    invariant not roles.has(:held)

    roles[at] = :head
  }

  head = Area.covering(heads.map(at => shapes[at].area)) else imagined_head(everything)

  var free = List<Feature>()
  for at, shape in shapes {
    if not heads.has(at) { free.push(Feature.of(at, shape, head)) }
  }

  _ = assign_features(free, edit roles)
  roles
}

// A mark that's set to Eye or Mouth may be a part that was missed, so it adds to the guess.
pub fn only_adds(correction: Role?) -> Bool { correction is some(:eye | :mouth) }

// What some shapes would make if they were read in a given head. A loop "has a face in it" if
// they'd make two eyes and a mouth. Its owner may not be finished for all that, since another mark
// may be read as their head.
pub type Makings = bare | two_eyes | face

pub fn makings_in(head: Area, inside: [Shape]) -> Makings {
  var has_eyes = false, has_mouth = false
  for shapes in with_and_without_steering(inside) {
    var roles = List.filled(shapes.size, Role.extra)
    features = List.filled_by(shapes.size, at => Feature.of(at, shapes[at], head))
    (eyes, mouth) = assign_features(features, edit roles)
    if eyes.count(it => inside[it.at].may_be(:eye)) >= 2 { has_eyes = true }
    if mouth.any(it => inside[it.at].may_be(:mouth)) { has_mouth = true }
  }

  if not has_eyes { :bare } else if has_mouth { :face } else { :two_eyes }
}

// The shapes as they are, and as they'd be if none were set to Eye or Mouth, if that's different.
fn with_and_without_steering(shapes: [Shape]) -> List<List<Shape>> {
  if not shapes.any(it => only_adds(it.correction)) { return [shapes] }
  [
    shapes,
    shapes.map(it => if only_adds(it.correction) { Shape { ..it, correction: none } } else { it }),
  ]
}

// Returns one shape for each eye, and all those of the mouth.
fn assign_features(
  take free: List<Feature>,
  edit roles: List<Role>,
) -> (List<Feature>, List<Feature>) {
  claim if roles.has(:held) { (old roles).has(:held) }

  // Each role is picked from what the earlier ones have left.
  eyes = find_eyes(free)
  is_steered = free.any(it => it.is_named(:eye))
  guessed_eyes = if is_steered { find_eyes(free.filter(it => not it.is_named(:eye))) } else { eyes }
  assign(eyes, :eye, edit free, edit roles)
  assign(free.filter(it => is_pupil(it, eyes)), :pupil, edit free, edit roles)
  assign(free.filter(it => is_part_of_eye(it, eyes)), :eye, edit free, edit roles)
  assign(eyes.filter_map(eye => find_brow(free, eye)), :brow, edit free, edit roles)

  // When hair is taken for the head, the face's own outline is left over, and mustn't smile.
  inner = free.filter(it => not (is_round_both(it, eyes) or is_round_both(it, guessed_eyes)))
  mouth = find_mouth(inner, eyes)
  assign(mouth, :mouth, edit free, edit roles)
  assign(free.filter(it => is_nose(it, eyes, mouth)), :nose, edit free, edit roles)
  (eyes, mouth)
}

pub fn imagined_head(features: Area) -> Area {
  size = max(1.6 * features.span(), plain_head)
  Area.centered(features.center(), size, size)
}

// Whether a shape would be taken for a head if it stood alone.
pub fn is_head_like(shape: Shape) -> Bool {
  shape.is_closed and shape.is_stout() and shape.area.span() >= smallest_head
}

fn assign(found: [Feature], role: Role, edit free: List<Feature>, edit roles: List<Role>) {
  claim every it in roles { it == role or (old roles).has(it) }

  for feature in found { roles[feature.at] = role }
  free.retain(other => not found.any(feature => feature.at == other.at))
}

fn Feature.of(at: Size, shape: Shape, head: Area) -> Feature {
  Feature {
    at,
    shape,
    place: head.relative(shape.area.center()),
    width: shape.area.width() / max(head.width(), 1.0),
    height: shape.area.height() / max(head.height(), 1.0),
  }
}

fn Feature.size(self) -> F64 { max(@width, @height) }
fn Feature.is_round(self) -> Bool { @shape.is_closed or (not @shape.is_flat() and @height < 0.2) }

// Ears and tufts of hair lie on the outline or beyond it.
fn Feature.is_inside(self) -> Bool { @place.x.abs().powi(3) + @place.y.abs().powi(3) < 0.75 }

fn Feature.is_named(self, role: Role) -> Bool { @shape.correction == role }

// A loop with a face in it is the head, however small, unless the one that's found by size has a
// face too.
fn find_heads(shapes: [Shape], everything: Area) -> List<Size> {
  by_size = heads_by_size(shapes)
  if shapes.any(it => it.correction == :head) { return by_size }

  others = List.filled_by(shapes.size, at => at).filter(at => not by_size.has(at))
  loops = others.filter(at => may_have_face_in_it(shapes[at], shapes))
  if loops.is_empty() { return by_size }

  // Hair has a face in it too, if it's round such a loop.
  filled = loops.filter(at => has_face_in_it(shapes[at], shapes))
  rings = filled.map(at => shapes[at])
  outlines = by_size.filter(at => not is_hair(shapes[at], rings))
  if outlines.any(at => has_face_in_it(shapes[at], shapes)) { return by_size }

  // Two such loops over a mouth are the large eyes of a face that has no outline.
  faces = filled.filter(at => not is_hair(shapes[at], rings))
  if faces.size >= 2 and makings_in(imagined_head(everything), shapes) == :face { return by_size }
  if faces.min_by(at => -count_inside(shapes[at], shapes)) is some(at) { [at] } else { by_size }
}

// A line that's wide open below is hair. Round one of `faces`, which are loops with a face in them,
// a narrow opening will do.
fn is_hair(line: Shape, faces: [Shape]) -> Bool {
  match line.opening_below() {
    :wide => true
    :narrow => faces.any(face => line.outline.encloses(face.outline))
    :shut => false
  }
}

// Whether it's a loop with at least three other shapes in its box, and no outline round it.
fn may_have_face_in_it(ring: Shape, shapes: [Shape]) -> Bool {
  ring.is_closed
    and not is_hair(ring, [])
    and ring.correction is none
    and not shapes.any(other => could_be_head_round(other, ring, shapes))
    and shapes.count(other => ring.area.contains(other.area.center())) > 3
}

// A line that's open under a loop is its hair, unless the loop is one of a pair, as eyes are.
fn could_be_head_round(head: Shape, ring: Shape, shapes: [Shape]) -> Bool {
  if not head.outline.encloses(ring.outline) or not head.may_be(:head) { return false }
  head.opening_below() == :shut
    or shapes.any(it => are_twins(ring, it) and head.outline.encloses(it.outline))
}

fn are_twins(one: Shape, other: Shape) -> Bool {
  (first, second) = (one.area.span(), other.area.span())
  is_alike = other.is_closed and min(first, second) > 0.7 * max(first, second)
  is_alike and one.outline.is_apart_from(other.outline)
}

// A face that was found isn't lost when one of its marks is set to Eye or Mouth.
fn has_face_in_it(ring: Shape, shapes: [Shape]) -> Bool {
  inside = shapes.filter(it => ring.outline.encloses(it.outline))
  with_and_without_steering(inside).any(it => makings_in(ring.area, it) == :face)
}

fn count_inside(ring: Shape, shapes: [Shape]) -> Size {
  shapes.count(other => ring.box_encloses(other) and other.area.span() < smallest_head)
}

// The shapes that are set to Head. Without any, it's the large outline with the most inside it, or
// the one that was drawn first if that's a tie.
pub fn heads_by_size(shapes: [Shape]) -> List<Size> {
  everything = Area.covering(shapes.map(shape => shape.area)) else return []
  var named = List<Size>(), best = List<Size>(), most = -1
  for at, shape in shapes {
    if shape.correction == :head { named.push(at) }
    if shape.correction is not none { continue }

    inside = count_inside(shape, shapes)
    is_widest = shape.area.span() > 0.55 * everything.width()
    is_loop = is_head_like(shape) and (inside >= 2 or is_widest)

    // With a face inside, a small loop or an open jaw will do.
    is_rough =
      inside >= 3 and shape.is_curled() and (is_widest or shape.area.span() >= smallest_head)
    if (is_loop or is_rough) and inside > most {
      best = [at]
      most = inside
    }
  }

  if named.is_empty() { best } else { named }
}

// The likeliest pair of eyes, or one alone if there's no pair. Named eyes always count.
fn find_eyes(free: [Feature]) -> List<Feature> {
  named = free.filter(it => it.is_named(:eye))
  if named.size >= 2 { return named }

  candidates = named + free.filter(it => could_be_eye(it, free))
  scores = candidates.map(it => eye_score(it, free))
  var best = List<Feature>(), best_score = 0.0
  for i, one in candidates {
    if i > 0 and not named.is_empty() { break }
    for j in i + 1..candidates.size {
      flaws = flaws_as_pair(one, candidates[j]) else continue
      score = scores[i] + scores[j] - flaws
      if best.is_empty() or score > best_score {
        best = [one, candidates[j]]
        best_score = score
      }
    }
  }

  if not best.is_empty() { return best }
  if not named.is_empty() { return named }
  lone = candidates.filter(it => it.shape.is_closed and it.place.y < 0.1)
  if lone.max_by(it => eye_score(it, free)) is some(eye) { [eye] } else { [] }
}

fn could_be_eye(feature: Feature, free: [Feature]) -> Bool {
  feature.shape.correction is none
    and feature.is_inside()
    and -0.7 < feature.place.y < 0.4
    and feature.size() < 0.5
    and not free.any(other => is_socket(other) and other.shape.box_encloses(feature.shape))
}

fn is_socket(feature: Feature) -> Bool {
  feature.shape.is_closed and feature.shape.may_be(:eye) and feature.size() < 0.5
}

// Eyes tend to be a little above the middle, to be round, and to have something just over them.
fn eye_score(eye: Feature, free: [Feature]) -> F64 {
  roundness = if eye.is_round() { 0.45 } else { 0.0 }
  brow = if find_brow(free, eye) is some(found) and eye.place.y - found.place.y < 0.4 {
    0.25
  } else {
    0.0
  }

  roundness + brow - 1.5 * (eye.place.y + 0.18).abs()
}

// A pair is side by side, level, alike, and even about the middle. It's none if they can't be one.
fn flaws_as_pair(one: Feature, other: Feature) -> F64? {
  apart = (one.place.x - other.place.x).abs()
  uneven = (one.place.y - other.place.y).abs()
  if apart < 0.2 or uneven > 0.6 * apart { return none }

  wink = if one.is_round() == other.is_round() { 0.0 } else { 0.25 }
  unlike = (one.size() - other.size()).abs() + wink
  off_center = (one.place.x + other.place.x).abs()

  // Cheeks and locks of hair come in pairs too, but further out.
  too_wide = max(0.0, apart - 1.0)
  3.0 * uneven + 2.0 * (unlike + too_wide) + 0.6 * off_center
}

fn is_pupil(feature: Feature, eyes: [Feature]) -> Bool {
  feature.shape.may_be(:pupil)
    and eyes.any(eye => eye.shape.is_closed and eye.shape.box_encloses(feature.shape))
}

// Lashes, lids and second tries at the same line all touch the eye. So may the top of a nose, but
// that's below the eye's middle and on its inner side.
fn is_part_of_eye(feature: Feature, eyes: [Feature]) -> Bool {
  middle = feature.shape.area.center()
  feature.shape.may_be(:eye) and eyes.any(eye => {
    area = eye.shape.area
    is_lash = feature.size() < 0.6 * eye.size() and area.overlaps(feature.shape.area)
    is_second_try = feature.size() < 1.3 * eye.size() and area.contains(middle)
    is_by_nose = middle.y > area.center().y and feature.place.x.abs() < eye.place.x.abs()
    (is_lash and not is_by_nose) or is_second_try
  })
}

// The lowest flat line that's over the eye. One long line may be the brow of both.
fn find_brow(free: [Feature], eye: Feature) -> Feature? {
  over = free.filter(it => {
    it.shape.may_be(:brow)
      and it.place.y > -0.82
      and 0.04 < eye.place.y - it.place.y < 0.4 + eye.height
      and (it.place.x - eye.place.x).abs() < it.width + 0.12
      and it.width < 0.75
      and it.height < 0.2
      and it.shape.is_flat()
      and not (it.shape.is_closed and it.shape.is_stout())
  })

  over.max_by(it => it.place.y)
}

fn is_round_both(feature: Feature, eyes: [Feature]) -> Bool {
  feature.shape.is_closed
    and feature.shape.correction is none
    and eyes.count(eye => feature.shape.outline.contains(eye.shape.area.center())) >= 2
}

// The widest and lowest shape under the eyes, with any teeth, tongue or dimples that touch it.
fn find_mouth(free: [Feature], eyes: [Feature]) -> List<Feature> {
  eye_level = eyes.map(eye => eye.place.y).max() else -1.0
  named = free.filter(it => it.is_named(:mouth))
  candidates = free.filter(it => {
    it.shape.correction is none
      and it.is_inside()
      and it.place.y > eye_level + 0.15
      and it.place.y > (if it.width > 0.25 { 0.1 } else { 0.33 })
      and it.place.x.abs() < 0.55
      and it.size() < 0.85
  })

  likeliest = if named.is_empty() { candidates } else { named }
  lips = likeliest.max_by(it => 1.5 * it.width + it.place.y - it.place.x.abs()) else return []
  reach = lips.shape.area.grown(0.06 * lips.shape.area.width())
  named + candidates.filter(it => reach.contains(it.shape.area.center()))
}

fn is_nose(feature: Feature, eyes: [Feature], mouth: [Feature]) -> Bool {
  eye_level = eyes.map(eye => eye.place.y).min() else -0.2
  mouth_level = mouth.map(part => part.place.y).min() else 0.4
  middle = if eyes.size == 2 { (eyes[0].place.x + eyes[1].place.x) / 2.0 } else { 0.0 }
  feature.shape.may_be(:nose)
    and eye_level - 0.05 < feature.place.y < mouth_level
    and (feature.place.x - middle).abs() < 0.24
    and feature.width < 0.3
    and feature.height < 0.5
}
