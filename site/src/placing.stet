// Works out whose face a stroke belongs to, when it's drawn straight into the hall.
import ./belonging
import ./drawing { Drawing, Edit, Ink, Mark, Stroke, is_change_of_owner, traveler }
import ./garlands
import ./hall { Person }
import ./joining
import ./parting { Parting, parting_in }
import ./pieces { Scene }
import ./shape { Shape }

pub data Placing { face: Int, edits: List<Edit> }

pub fn place_stroke(picture: Drawing, crowd: [Person], stroke: Stroke, ink: Ink) -> Placing {
  // It draws the stroke once, just as it is, and erases and corrects nothing.
  claim result.edits.count(change => not is_change_of_owner(change)) == 1
  claim every change in result.edits {
    is_change_of_owner(change) or change == :draw(result.face, stroke, ink)
  }

  // The traveler's face is kept at a place in the hall, but a stroke there never reaches it.
  claim if has_no_traveler(crowd) {
    every change in result.edits { spares_traveler(change, picture) }
  }

  // It makes nobody who wears a given mark part of someone else.
  claim every change in result.edits {
    if change is :merge(from, _) {
      every mark in picture.marks {
        mark.face != from or not mark.is_given or mark.correction == :held
      }
    }
  }

  shape = Shape.of(stroke)

  // A stroke on someone's face goes where it would if nobody else's loop were round them.
  overlooked = garlands.overlooked_by(shape, picture, crowd)
  people = garlands.without(overlooked, crowd)
  prove if has_no_traveler(crowd) { has_no_traveler(people) }

  joined = joining.joined_by(stroke, shape, picture, people)
  face = joined?.face else belonging.owner_of(shape, people) else picture.unused_face()
  merges = (joined?.others else []).map(other => Edit.merge(other, face))
  prove merges.count(change => not is_change_of_owner(change)) == 0
  edits = merges + [Edit.draw(face, stroke, ink)]

  var after = copy picture
  after.apply_all(edits)
  scene = Scene.of(after)
  parting = parting_in(scene, overlooked, people)
    else Parting { face, leaving: garlands.leaving(scene, crowd) }

  prove if has_no_traveler(crowd) {
    every i, mark in picture.marks { mark.face != traveler or after.marks[i] == mark }
  }

  prove if has_no_traveler(crowd) {
    every mark in after.marks { mark.face == traveler or is_not_travelers(mark.id, picture) }
  }

  newcomer = after.unused_face()
  owners = parting.kept.map(id => (id, parting.face)) + parting.leaving.map(id => (id, newcomer))
  prove if has_no_traveler(crowd) {
    every it in owners { is_not_travelers(it.0, picture) }
  }

  // The stroke is drawn straight into its face, as another tab may have taken the id it has here.
  owner = owners.first_where(((id, _)) => id == picture.next_id).map(it => it.1) else face
  earlier = owners.filter(((id, _)) => id != picture.next_id)
  handovers = earlier.map(((id, to)) => Edit.hand_over(id, to))
  prove handovers.count(change => not is_change_of_owner(change)) == 0
  Placing { face: owner, edits: merges + [Edit.draw(owner, stroke, ink)] + handovers }
}

spec fn has_no_traveler(crowd: [Person]) -> Bool {
  every person in crowd { person.face != traveler }
}

spec fn spares_traveler(change: Edit, picture: Drawing) -> Bool {
  match change {
    :draw(face, _, _) => face != traveler
    :merge(from, into) => from != traveler and into != traveler
    :hand_over(id, to) => to != traveler and is_not_travelers(id, picture)
    else => false
  }
}

spec fn is_not_travelers(id: Int, picture: Drawing) -> Bool {
  every mark in picture.marks { mark.id != id or mark.face != traveler }
}

// What that means for the person: after a stroke in the hall, they have every mark that they had,
// with its points, ink and correction, and the one that they drew. The traveler keeps theirs.
pub fn placing_adds_one_mark(picture: Drawing, stroke: Stroke, ink: Ink) -> ProofOnly<Bool> {
  claim result

  var after = copy picture
  after.apply_all(place_stroke(picture, hall.crowd_of(picture), stroke, ink).edits)
  count = picture.marks.size
  proof_only(
    after.marks.size == count + 1
      and after.marks[count].stroke == stroke
      and after.marks[count].ink == ink
      and after.marks[count].correction is none
      and every i,
    mark in picture.marks {
      after.marks[i] == Mark { ..mark, face: after.marks[i].face }
        and (mark.face != traveler or after.marks[i].face == traveler)
    },
  )
}

// A stroke in the hall leaves every given mark just as it is, with whoever it was given to.
pub fn placing_takes_no_given_mark(picture: Drawing, stroke: Stroke, ink: Ink) -> ProofOnly<Bool> {
  claim result

  var after = copy picture
  after.apply_all(place_stroke(picture, hall.crowd_of(picture), stroke, ink).edits)
  spec is_kept = every i, mark in picture.marks { not mark.is_given or after.marks[i] == mark }
  proof_only(is_kept)
}
