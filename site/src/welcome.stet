// The welcome that's on show, which is saved in the browser, and its history.
import storage
import extra/undo
import ./drawing { Drawing, Edit, traveler }
import ./hall
import ./puppet { Puppet }
import ./sample

var history = undo.History<Drawing>.new(max_steps: 200)

// Undo would erase whatever another tab has drawn, so that tab's change ends the history.
live saved = storage.slot("drawing", sample.first_drawing(), on.outside_change: @history.clear())

live saved_name = storage.slot("name", "")

// This many letters fit on the board.
pub const longest_name = 30

pub live name = @saved_name.value
pub live picture = @saved.value
pub live crowd = hall.crowd_of(@picture)
pub live traveler_puppet = Puppet.of(@picture.marks_of(traveler))
pub live can_undo = @history.can_undo()
pub live can_redo = @history.can_redo()

// What a face is called where it can't be seen. The crowd is counted from the left.
pub fn name_of(face: Int) -> Text {
  if face == traveler { return "The traveler" }
  at = @crowd.find_where(person => person.face == face) else return "New face"
  "Face {at + 1}"
}

pub fn rename(new_name: Str) { @saved_name.set(new_name) }

// Makes the edits, as one step for Undo.
pub fn change(edits: [Edit]) {
  var changed = newest()
  @history.change(edit changed, it => for each_edit in edits { it.apply(each_edit) })
  keep(changed)
}

pub fn undo() {
  var earlier = newest()
  if @history.undo(edit earlier) { keep(earlier) }
}

pub fn redo() {
  var later = newest()
  if @history.redo(edit later) { keep(later) }
}

// A tab that was asleep may have missed another's changes, and mustn't save over them.
fn newest() -> Drawing {
  @saved.read_again()
  @picture
}

fn keep(changed: Drawing) { @saved.set(changed) }
