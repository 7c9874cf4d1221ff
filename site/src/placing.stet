// Works out whose a stroke is, when it's drawn straight into the hall. `place_stroke` has the order
// of the rules, which are numbered as in README.md, and each rule is in the module that it calls.
import ./belonging
import ./drawing { Drawing, Edit, Ink, Mark, Stroke, is_change_of_owner, traveler }
import ./garlands
import ./hall { Person }
import ./joining
import ./parting { Parting, parting_in }
import ./pieces { Scene }
import ./shape { Shape }

pub data Placing { face: Int, edits: List<Edit> }

pub fn place_stroke(picture: Drawing, crowd: [Person], stroke: Stroke, ink: Ink) -> Placing {
  // It draws the stroke once, just as it is, and erases and corrects nothing.
  claim result.edits.count(change => not is_change_of_owner(change)) == 1
  claim every change in result.edits {
    is_change_of_owner(change) or change == :draw(result.face, stroke, ink)
  }

  // The traveler's face is kept at a place in the hall, but a stroke there never reaches it.
  claim if has_no_traveler(crowd) {
    every change in result.edits { spares_traveler(change, picture) }
  }

  // It makes nobody who wears a given mark part of someone else.
  claim every change in result.edits {
    if change is :merge(from, _) {
      every mark in picture.marks {
        mark.face != from or not mark.is_given or mark.correction == :held
      }
    }
  }

  // 1. Any garland round the face that it's drawn on is overlooked.
  shape = Shape.of(stroke)
  overlooked = garlands.overlooked_by(shape, picture, crowd)
  people = garlands.without(overlooked, crowd)

  // 2. If it's a head round unfinished people, it joins them.
  joined = joining.joined_by(stroke, shape, picture, people)

  // 3. Otherwise it goes to the face that it's in or beside, or else it begins someone new.
  face = joined?.face else belonging.owner_of(shape, people) else picture.unused_face()
  plan = Plan { stroke, ink, owner: face, joined_to: face, joined: joined?.others else [] }

  // 4 and 5. Once it's there, it may part one person into two.
  after = plan.tried_on(picture)
  parted = parting_after(after, face, overlooked, people, crowd)
  plan.with_parting(parted, picture.next_id, after.unused_face()).placing()
}

// A face that the stroke completes is parted from its neighbor. If it completes none, a garland
// that would spoil one of a couple leaves them. `people` is the crowd without what's `overlooked`.
fn parting_after(
  after: Drawing,
  face: Int,
  overlooked: Set<Int>,
  people: [Person],
  crowd: [Person],
) -> Parting {
  claim result.face == face or result.face != traveler
  claim every id in result.kept { is_in_crowd(id, after) }
  claim every id in result.leaving { is_in_crowd(id, after) }

  scene = Scene.of(after)
  parting_in(scene, overlooked, people)
    else Parting { face, leaving: garlands.leaving(scene, crowd) }
}

// The `joined` become part of `joined_to`, the stroke is drawn in `owner`, and then each of the
// `handovers`, which is a mark's id and a face, gives an earlier mark a new owner.
data Plan {
  stroke: Stroke,
  ink: Ink,
  owner: Int,
  joined_to: Int,
  joined: List<Int>,
  handovers: List<(Int, Int)> = [],
}

fn Plan.placing(self) -> Placing {
  claim result.edits.count(change => not is_change_of_owner(change)) == 1

  merges = @joined.map(face => Edit.merge(face, @joined_to))
  handovers = @handovers.map(((id, to)) => Edit.hand_over(id, to))
  prove merges.count(change => not is_change_of_owner(change)) == 0
  prove handovers.count(change => not is_change_of_owner(change)) == 0
  Placing { face: @owner, edits: merges + [Edit.draw(@owner, @stroke, @ink)] + handovers }
}

fn Plan.tried_on(self, picture: Drawing) -> Drawing {
  // The traveler keeps their marks, so no other has the id of one of those.
  claim if @handovers.is_empty() and not @joined.has(traveler) {
    every mark in result.marks { mark.face == traveler or is_not_travelers(mark.id, picture) }
  }

  var after = copy picture
  after.apply_all(@placing().edits)
  after
}

// The stroke had the id `drawn` when it was tried. Another tab may have taken that, so it isn't
// handed over, but drawn straight into the face where it ends up.
fn Plan.with_parting(self, parted: Parting, drawn: Int, newcomer: Int) -> Plan {
  claim every it in result.handovers {
    (parted.kept.has(it.0) and it.1 == parted.face)
      or (parted.leaving.has(it.0) and it.1 == newcomer)
  }

  owners = parted.kept.map(id => (id, parted.face)) + parted.leaving.map(id => (id, newcomer))
  Plan {
    ..self,
    owner: owners.first_where(((id, _)) => id == drawn).map(it => it.1) else @owner,
    handovers: owners.filter(((id, _)) => id != drawn),
  }
}

spec fn has_no_traveler(crowd: [Person]) -> Bool {
  every person in crowd { person.face != traveler }
}

spec fn spares_traveler(change: Edit, picture: Drawing) -> Bool {
  match change {
    :draw(face, _, _) => face != traveler
    :merge(from, into) => from != traveler and into != traveler
    :hand_over(id, to) => to != traveler and is_not_travelers(id, picture)
    else => false
  }
}

spec fn is_in_crowd(id: Int, picture: Drawing) -> Bool {
  any mark in picture.marks { mark.id == id and mark.face != traveler }
}

spec fn is_not_travelers(id: Int, picture: Drawing) -> Bool {
  every mark in picture.marks { mark.id != id or mark.face != traveler }
}

// What that means for the person: after a stroke in the hall, they have every mark that they had,
// with its points, ink and correction, and the one that they drew. The traveler keeps theirs.
pub fn placing_adds_one_mark(picture: Drawing, stroke: Stroke, ink: Ink) -> ProofOnly<Bool> {
  claim result

  var after = copy picture
  after.apply_all(place_stroke(picture, hall.crowd_of(picture), stroke, ink).edits)
  count = picture.marks.size
  spec is_added = after.marks.size == count + 1
    and after.marks[count].stroke == stroke
    and after.marks[count].ink == ink
    and after.marks[count].correction is none
  spec is_kept = every i, mark in picture.marks {
    after.marks[i] == Mark { ..mark, face: after.marks[i].face }
      and (mark.face != traveler or after.marks[i].face == traveler)
  }

  proof_only(is_added and is_kept)
}

// A stroke in the hall leaves every given mark just as it is, with whoever it was given to.
pub fn placing_takes_no_given_mark(picture: Drawing, stroke: Stroke, ink: Ink) -> ProofOnly<Bool> {
  claim result

  var after = copy picture
  after.apply_all(place_stroke(picture, hall.crowd_of(picture), stroke, ink).edits)
  spec is_kept = every i, mark in picture.marks { not mark.is_given or after.marks[i] == mark }
  proof_only(is_kept)
}
