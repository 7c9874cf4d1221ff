// What the person has drawn and said about it, and every way in which that can change.
import json { Json }
import ./geometry { Point, farthest }
import ./moving

// An extra is any mark that isn't one of the others, such as hair, an ear or a hat. A held one
// is no part of the face, and is never guessed.
pub table Role | label: Str {
  head         | "Head"
  eye          | "Eye"
  pupil        | "Pupil"
  brow         | "Brow"
  nose         | "Nose"
  mouth        | "Mouth"
  extra        | "Extra"
  held         | "Held"
}

pub table Ink | label: Str | color: Literal {
  black       | "Black"    | "#27233a"
  brown       | "Brown"    | "#86502c"
  red         | "Red"      | "#cf3a4a"
  orange      | "Orange"   | "#d97a16"
  green       | "Green"    | "#1f7d5c"
  blue        | "Blue"     | "#2c59c4"
}

pub Role is Json
pub Ink is Json

pub type Stroke = List<Point> where not it.is_empty() and it.all(is_on_paper)

pub fn is_on_paper(point: Point) -> Bool {
  -farthest <= point.x <= farthest and -farthest <= point.y <= farthest
}

// No two places on the paper are further apart.
pub type Offset = Point where max(it.x, it.y) <= 2 * farthest and min(it.x, it.y) >= -2 * farthest

// Like the pen, it stops at the paper's edge.
pub fn shifted(stroke: Stroke, offset: Point) -> Stroke {
  stroke.map(point => Point {
    x: (point.x + offset.x).clamp(-farthest, farthest),
    y: (point.y + offset.y).clamp(-farthest, farthest),
  })
}

// A face is all the marks that have its number. The traveler's has this one.
pub const traveler = 0

// `correction` is the role that the person gave the mark. Without one, the page guesses.
// `is_given` is whether they have said whose it is. `offset` is how far the stroke is from where it
// was drawn.
pub data Mark is Json {
  key id: Int,
  face: Int,
  stroke: Stroke,
  ink: Ink = :black,
  correction: Role? = none,
  is_given: Bool = false,
  offset: Offset = Point {},
}

pub fn Mark.is_held(self) -> Bool { @correction == :held }

pub fn Mark.shifted(self, offset: Point) -> Mark {
  Mark { ..self, stroke: shifted(@stroke, offset), offset: @offset.plus(offset) }
}

pub fn Mark.as_drawn(self) -> Stroke { shifted(@stroke, Point {}.minus(@offset)) }

// Whether every point has gone just this far, and nothing else about the mark has changed.
pub spec fn is_shifted(before: Mark, after: Mark, offset: Point) -> Bool {
  after == Mark { ..before, stroke: after.stroke, offset: after.offset }
    and is_moved_by(before.offset, after.offset, offset)
    and after.stroke.size == before.stroke.size
    and every i, point in before.stroke { is_moved_by(point, after.stroke[i], offset) }
}

spec fn is_moved_by(from: Point, to: Point, offset: Point) -> Bool {
  to.x == from.x + offset.x and to.y == from.y + offset.y
}

pub spec fn are_shifted(before: [Mark], after: [Mark], offset: Point) -> Bool {
  after.size == before.size and every i, mark in before { is_shifted(mark, after[i], offset) }
}

// What's given, and the role that it gets.
pub type Lot = mark(id: Int) | all_of(face: Int)

pub table Way | label: Str | role: Role {
  wear        | "to wear"  | :extra
  hold        | "to hold"  | :held
}

pub fn Lot.has(self, mark: Mark) -> Bool { self == :mark(mark.id) or self == :all_of(mark.face) }

pub type Edit =
  | draw(face: Int, stroke: Stroke, ink: Ink)
  | draw_held(face: Int, stroke: Stroke, ink: Ink)
  | correct(id: Int, role: Role?)
  | erase(id: Int)
  | erase_face(face: Int)
  | merge(from: Int, into: Int)
  | hand_over(id: Int, to: Int)
  | give(lot: Lot, to: Int, way: Way)
  | set_family(face: Int, is_family: Bool)
  | shift(face: Int, wanted: Point)

// Other files can only change a drawing through `apply` and `apply_all`, so their claims cover
// every change.
pub type Drawing {
  pub readonly marks: List<Mark> = [],
  pub readonly family: List<Int> = [],
  pub readonly next_id: Int = 1,
}
  // No two marks share an id, so a correction is about just one of them.
  // allow(slow-guard): It only runs on the person's own saved drawing, of a few hundred marks.
  claim every later in 0..@marks.size {
    every earlier in 0..later { @marks[earlier].id < @marks[later].id }
  }
  claim every mark in @marks { mark.id < @next_id }

pub Drawing is Json

pub fn Drawing.new() -> Drawing { Drawing {} }

pub fn Drawing.marks_of(self, face: Int) -> List<Mark> {
  // It has all of that face's marks and no others, once each, in the order of drawing.
  claim every mark in @marks { result.has(mark) == (mark.face == face) }
  claim every mark in result { @marks.has(mark) }
  claim every later in 0..result.size {
    every earlier in 0..later { result[earlier].id < result[later].id }
  }

  @marks.filter(mark => mark.face == face)
}

// The marks that the face itself is made of.
pub fn Drawing.features_of(self, face: Int) -> List<Mark> {
  claim every mark in @marks {
    result.has(mark) == (mark.face == face and mark.correction != :held)
  }

  claim every mark in result { @marks.has(mark) }
  claim every later in 0..result.size {
    every earlier in 0..later { result[earlier].id < result[later].id }
  }

  @marks_of(face).filter(mark => not mark.is_held())
}

pub fn Drawing.held_by(self, face: Int) -> List<Mark> {
  claim every mark in @marks {
    result.has(mark) == (mark.face == face and mark.correction == :held)
  }

  claim every mark in result { @marks.has(mark) }
  claim every later in 0..result.size {
    every earlier in 0..later { result[earlier].id < result[later].id }
  }

  @marks_of(face).filter(mark => mark.is_held())
}

// Someone who has only Held marks is a banner.
pub fn Drawing.is_person(self, face: Int) -> Bool {
  @marks.any(mark => mark.face == face and not mark.is_held())
}

// A number that no face has.
pub fn Drawing.unused_face(self) -> Int {
  claim result != traveler and every mark in @marks { mark.face != result }

  var highest = traveler
  for at, mark in @marks {
    invariant highest >= traveler and every seen in @marks[..at] { seen.face <= highest }

    highest = max(highest, mark.face)
  }

  highest + 1
}

spec fn erases(change: Edit, mark: Mark) -> Bool {
  change == :erase(mark.id) or change == :erase_face(mark.face)
}

spec fn gives(change: Edit, mark: Mark) -> Bool {
  match change {
    :give(:mark(id), _, _) => id == mark.id
    :give(:all_of(face), _, _) => face == mark.face
    else => false
  }
}

spec fn shifts(change: Edit, mark: Mark) -> Bool { change is :shift(face, _) and face == mark.face }

spec fn correction_after(change: Edit, mark: Mark) -> Role? {
  match change {
    :correct(id, role) if id == mark.id => role
    :give(_, _, :wear) if gives(change, mark) => Role.extra
    :give(_, _, :hold) if gives(change, mark) => Role.held
    else => mark.correction
  }
}

spec fn face_after(change: Edit, mark: Mark) -> Int {
  match change {
    :merge(from, into) if from == mark.face and not mark.is_given => into
    :hand_over(id, to) if id == mark.id and not mark.is_given => to
    :give(_, to, _) if gives(change, mark) => to
    else => mark.face
  }
}

spec fn has_heart_after(change: Edit, face: Int, family: [Int]) -> Bool {
  match change {
    :set_family(tapped, is_family) if tapped == face => is_family
    :merge(from, into) if into == face => family.has(from) or family.has(into)
    else => family.has(face)
  }
}

pub fn Drawing.apply(edit self, change: Edit) {
  // A mark stays until it's erased, with the points and the ink that it was drawn with, whoever it
  // goes to, and where it is until its face is shifted. Its correction only changes when that very
  // mark is corrected again, or given.
  claim every before in old @marks {
    erases(change, before) or any after in @marks {
      after.id == before.id
        and (shifts(change, before) or after.stroke == before.stroke)
        and after.ink == before.ink
        and after.correction == correction_after(change, before)
    }
  }

  claim if change is :draw(face, stroke, ink) {
    @marks == old @marks + [Mark { id: old @next_id, face, stroke, ink }]
  }

  claim if change is :draw_held(face, stroke, ink) {
    @marks == old @marks + [Mark { id: old @next_id, face, stroke, ink, correction: :held }]
  }

  // What's erased goes, and nothing else appears. The rest keep their order.
  claim if change is :erase(_) | :erase_face(_) {
    @marks == (old @marks).filter(mark => not erases(change, mark))
  }

  // A shift takes all of one face's marks the same way, as far as there's room, and does nothing
  // else.
  claim if change is :shift(face, wanted) {
    offset = moving.within_room((old self).marks_of(face), wanted)
    @marks == (old @marks).map(mark => if mark.face == face { mark.shifted(offset) } else { mark })
  }

  // No other edit adds or removes a mark, and only a merge, a hand-over or giving changes whose
  // one is. The first two are the page's guesses, so they take nothing that has been given.
  claim if change is :correct(_, _)
      | :merge(_, _)
      | :hand_over(_, _)
      | :give(_, _, _)
      | :set_family(_, _) {
    @marks.size == old @marks.size and every i, before in old @marks {
      @marks[i] == Mark {
        ..before,
        face: face_after(change, before),
        correction: correction_after(change, before),
        is_given: before.is_given or gives(change, before),
      }
    }
  }

  // No edit frees an id, so a correction can't land on a later mark.
  claim @next_id
    == old @next_id + if change is :draw(_, _, _) | :draw_held(_, _, _) { 1 } else { 0 }

  // A heart is only given by a tap or a merge, and only lost by a tap or with the last of a face's
  // marks that isn't Held.
  claim every face: Int {
    @family.has(face)
      == (has_heart_after(change, face, old @family)
        and any mark in @marks { mark.face == face and mark.correction != :held })
  }

  match change {
    :draw(face, stroke, ink) => {
      @marks.push(Mark { id: @next_id, face, stroke, ink })
      @next_id += 1
    }
    :draw_held(face, stroke, ink) => {
      @marks.push(Mark { id: @next_id, face, stroke, ink, correction: :held })
      @next_id += 1
    }
    :correct(id, role) => for edit mark in @marks {
      if mark.id == id { mark.correction = role }
    }
    :erase(id) => @marks.retain(mark => mark.id != id)
    :erase_face(face) => @marks.retain(mark => mark.face != face)
    :merge(from, into) => {
      for edit mark in @marks {
        if mark.face == from and not mark.is_given { mark.face = into }
      }

      if @family.has(from) and not @family.has(into) { @family.push(into) }
    }
    :hand_over(id, to) => for edit mark in @marks {
      if mark.id == id and not mark.is_given { mark.face = to }
    }
    :give(lot, to, way) => for edit mark in @marks {
      if lot.has(mark) {
        mark = Mark { ..mark, face: to, correction: way.role, is_given: true }
      }
    }
    :set_family(face, is_family) => {
      @family.retain(other => other != face)
      if is_family { @family.push(face) }
    }
    :shift(face, wanted) => {
      offset = moving.within_room(@marks_of(face), wanted)
      for edit mark in @marks {
        if mark.face == face { mark = mark.shifted(offset) }
      }
    }
  }

  // A face's number is used again once it has gone, and the newcomer starts as a stranger.
  @family = @family.filter(face => @is_person(face))
}

// A merge or a hand-over, which says whose marks are and does nothing else to them.
pub spec fn is_change_of_owner(change: Edit) -> Bool { change is :merge(_, _) | :hand_over(_, _) }

// Makes the edits in order.
pub fn Drawing.apply_all(edit self, edits: [Edit]) {
  claim if only_draws_and_changes_owners(edits) { has_grown(old self, self, edits) }

  // Whatever the edits are, a mark that none of them is about stays just as it is, and nobody gets
  // a heart but by a tap or a merge.
  claim every mark in old @marks { is_touched(mark, edits) or @marks.has(mark) }
  claim every face in @family { (old @family).has(face) or may_give_heart(face, edits) }

  // A mark stays with its face, unless one of the edits changes its owner.
  claim if only_draws_and_changes_owners(edits) {
    every i, mark in old @marks { gets_another_owner(mark, edits) or @marks[i] == mark }
  }

  for change in edits { @apply(change) }
}

pub spec fn touches(change: Edit, mark: Mark) -> Bool {
  erases(change, mark)
    or gives(change, mark)
    or shifts(change, mark)
    or correction_after(change, mark) != mark.correction
    or face_after(change, mark) != mark.face
}

spec fn is_touched(mark: Mark, edits: [Edit]) -> Bool {
  any change in edits { touches(change, mark) }
}

spec fn may_give_heart(face: Int, edits: [Edit]) -> Bool {
  any change in edits {
    change == :set_family(face, true) or (change is :merge(_, into) and into == face)
  }
}

pub spec fn gets_another_owner(mark: Mark, edits: [Edit]) -> Bool {
  any change in edits { face_after(change, mark) != mark.face }
}

pub spec fn only_draws_and_changes_owners(edits: [Edit]) -> Bool {
  every change in edits { change is :draw(_, _, _) or is_change_of_owner(change) }
}

// The earlier marks are as they were, whoever has them now, and each draw has added one.
pub spec fn has_grown(before: Drawing, after: Drawing, edits: [Edit]) -> Bool {
  after.marks.size == before.marks.size + edits.count(change => not is_change_of_owner(change))
    and (every i, mark in before.marks {
      after.marks[i] == Mark { ..mark, face: after.marks[i].face }
    })
    and every i in before.marks.size..after.marks.size {
      any change in edits { is_drawn_by(after.marks[i], change) }
    }
}

pub spec fn is_drawn_by(mark: Mark, change: Edit) -> Bool {
  change is :draw(_, stroke, ink)
    and mark.stroke == stroke
    and mark.ink == ink
    and mark.correction is none
}

// The traveler can't be shifted, or hold, give or be given anything. A banner can't be given
// anything.
pub fn Drawing.allows(self, change: Edit) -> Bool {
  match change {
    :draw_held(face, _, _) | :shift(face, _) => face != traveler
    :correct(id, some(:held)) => @marks.all(mark => mark.id != id or mark.face != traveler)
    :give(lot, to, _) => to != traveler
      and @is_person(to)
      and @marks.all(it => not lot.has(it) or (it.face != traveler and it.face != to))
    else => true
  }
}

// What giving can never do, if it's allowed: change the traveler's marks, change the receiver's
// heart, or add to a banner.
pub fn giving_does_no_harm(before: Drawing, lot: Lot, to: Int, way: Way) -> ProofOnly<Bool> {
  require before.allows(:give(lot, to, way))
  claim result

  var after = copy before
  after.apply(:give(lot, to, way))
  spec spares_traveler = every i, mark in before.marks {
    (mark.face != traveler and after.marks[i].face != traveler) or after.marks[i] == mark
  }

  spec goes_to_a_person = any mark in before.marks { mark.face == to and mark.correction != :held }
  proof_only(spares_traveler and goes_to_a_person and after.family.has(to) == before.family.has(to))
}
