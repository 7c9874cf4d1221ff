// Works out whose face a stroke belongs to, when it's drawn straight into the hall.
import ./belonging
import ./drawing { Drawing, Edit, Ink, Mark, Stroke, is_change_of_owner, traveler }
import ./garlands
import ./geometry { Point }
import ./guess { is_head_like }
import ./hall { Person }
import ./parting { has_face_in_loop, parting_after }
import ./shape { Shape, loop_closed_by }

pub data Placing { face: Int, edits: List<Edit> }

pub fn place_stroke(picture: Drawing, crowd: [Person], stroke: Stroke, ink: Ink) -> Placing {
  // It draws the stroke once, just as it is, and erases and corrects nothing.
  claim result.edits.count(change => not is_change_of_owner(change)) == 1
  claim every change in result.edits {
    is_change_of_owner(change) or change == :draw(result.face, stroke, ink)
  }

  // The traveler's face is kept at a place in the hall, but a stroke there never reaches it.
  claim if has_no_traveler(crowd) {
    every change in result.edits { spares_traveler(change, picture) }
  }

  // It makes nobody who wears a given mark part of someone else.
  claim every change in result.edits {
    if change is :merge(from, _) {
      every mark in picture.marks {
        mark.face != from or not mark.is_given or mark.correction == :held
      }
    }
  }

  shape = Shape.of(stroke)

  // A stroke on someone's face goes where it would if nobody else's loop were round them.
  overlooked = garlands.overlooked_by(shape, picture, crowd)
  people = garlands.without(overlooked, crowd)
  prove if has_no_traveler(crowd) { has_no_traveler(people) }

  // Eyes that were drawn first may have been taken for two people, until a head goes round both.
  // Whoever has a given mark keeps it, and so gathers the others. A Held one can't stop a merge.
  fragments = fragments_in(picture, people, stroke, shape)
  receivers = fragments.filter(face => picture.marks_of(face).any(mark => mark.is_given))
  gathered = fragments.filter(face => not wears_given_mark(picture, face))
  face = receivers.first_where(other => wears_given_mark(picture, other))
    else receivers.first()
    else gathered.first_where(other => offset_of(picture, other) == Point {})
    else gathered.first()
    else belonging.owner_of(shape, people)
    else picture.unused_face()

  prove if has_no_traveler(crowd) {
    every other in gathered { other != traveler }
  }

  prove if has_no_traveler(crowd) { face != traveler }

  // Two people stay two if one has been moved and the other hasn't gone the same way.
  merges = gathered
    .filter(other => other != face and offset_of(picture, other) == offset_of(picture, face))
    .map(other => Edit.merge(other, face))
  prove merges.count(change => not is_change_of_owner(change)) == 0
  edits = merges + [Edit.draw(face, stroke, ink)]

  var after = copy picture
  after.apply_all(edits)
  features = after.marks.filter(mark => mark.face != traveler and not mark.is_held())
  parting = parting_after(features, crowd, overlooked) else return Placing { face, edits }

  prove if has_no_traveler(crowd) {
    every i, mark in picture.marks { mark.face != traveler or after.marks[i] == mark }
  }

  prove if has_no_traveler(crowd) {
    every mark in after.marks { mark.face == traveler or is_not_travelers(mark.id, picture) }
  }

  newcomer = after.unused_face()
  owners = parting.kept.map(id => (id, parting.face)) + parting.leaving.map(id => (id, newcomer))
  prove if has_no_traveler(crowd) {
    every it in owners { is_not_travelers(it.0, picture) }
  }

  // The stroke is drawn straight into its face, as another tab may have taken the id it has here.
  owner = owners.first_where(((id, _)) => id == picture.next_id).map(it => it.1) else face
  earlier = owners.filter(((id, _)) => id != picture.next_id)
  handovers = earlier.map(((id, to)) => Edit.hand_over(id, to))
  prove handovers.count(change => not is_change_of_owner(change)) == 0
  Placing { face: owner, edits: merges + [Edit.draw(owner, stroke, ink)] + handovers }
}

fn wears_given_mark(picture: Drawing, face: Int) -> Bool {
  picture.marks.any(mark => mark.face == face and mark.is_given and not mark.is_held())
}

fn offset_of(picture: Drawing, face: Int) -> Point? {
  picture.marks.first_where(mark => mark.face == face and not mark.is_held())?.offset
}

spec fn has_no_traveler(crowd: [Person]) -> Bool {
  every person in crowd { person.face != traveler }
}

spec fn spares_traveler(change: Edit, picture: Drawing) -> Bool {
  match change {
    :draw(face, _, _) => face != traveler
    :merge(from, into) => from != traveler and into != traveler
    :hand_over(id, to) => to != traveler and is_not_travelers(id, picture)
    else => false
  }
}

spec fn is_not_travelers(id: Int, picture: Drawing) -> Bool {
  every mark in picture.marks { mark.id != id or mark.face != traveler }
}

// What that means for the person: after a stroke in the hall, they have every mark that they had,
// with its points, ink and correction, and the one that they drew. The traveler keeps theirs.
pub fn placing_adds_one_mark(picture: Drawing, stroke: Stroke, ink: Ink) -> ProofOnly<Bool> {
  claim result

  var after = copy picture
  after.apply_all(place_stroke(picture, hall.crowd_of(picture), stroke, ink).edits)
  count = picture.marks.size
  proof_only(
    after.marks.size == count + 1
      and after.marks[count].stroke == stroke
      and after.marks[count].ink == ink
      and after.marks[count].correction is none
      and every i,
    mark in picture.marks {
      after.marks[i] == Mark { ..mark, face: after.marks[i].face }
        and (mark.face != traveler or after.marks[i].face == traveler)
    },
  )
}

// A stroke in the hall leaves every given mark just as it is, with whoever it was given to.
pub fn placing_takes_no_given_mark(picture: Drawing, stroke: Stroke, ink: Ink) -> ProofOnly<Bool> {
  claim result

  var after = copy picture
  after.apply_all(place_stroke(picture, hall.crowd_of(picture), stroke, ink).edits)
  spec is_kept = every i, mark in picture.marks { not mark.is_given or after.marks[i] == mark }
  proof_only(is_kept)
}

// The faces that a stroke takes in, if it's a head or closes one.
fn fragments_in(picture: Drawing, crowd: [Person], stroke: Stroke, shape: Shape) -> List<Int> {
  claim if has_no_traveler(crowd) {
    every face in result { face != traveler }
  }

  halves = picture.marks.filter(mark => mark.face != traveler and mark.correction is none)
  closed = if shape.is_closed { none } else { loop_closed_by(stroke, halves) }
  gathered = gathered_by(closed else shape, crowd)
  crowd
    .map(person => person.face)
    .filter(face => gathered.has(face) and not has_face_in_loop(picture.features_of(face)))
}

// That's everyone in the head, if there are several and none is finished. A loop round two who are
// finished is no head of theirs.
fn gathered_by(head: Shape, crowd: [Person]) -> Set<Int> {
  if not is_head_like(head) { return Set() }

  inside = crowd.filter(it => {
    is_fragment(it, head)
      or head.outline.encloses(it.puppet.paper())
      or it.puppet.has_as(:head, head.mark_ids)
  })

  finished = crowd.count(it => {
    it.puppet.is_finished and (is_fragment(it, head) or it.puppet.stands_in(head.outline))
  })

  if inside.size >= 2 and finished == 0 { return Set.of(inside.map(it => it.face)) }

  // If it's in two halves, the first may have made someone look unfinished.
  if head.mark_ids.size == 2 { return Set() }
  fragments =
    inside.filter(it => is_fragment(it, head) and (finished < 2 or not it.puppet.is_finished))
  Set.of(fragments.map(it => it.face))
}

// Whether they're in the loop's box, and have no outline or only the makings of an eye.
fn is_fragment(person: Person, shape: Shape) -> Bool {
  head = person.puppet.head
  is_small = person.puppet.parts.size <= 3 and head.span() < 0.6 * shape.area.span()
  (is_small or not person.puppet.has(:head)) and shape.area.contains(head.center())
}
