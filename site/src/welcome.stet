// The welcome that's on show. That's the person's own, which is saved in the browser and has a
// history, unless the address has one that was sent to them. A gift can only be watched.
import router
import storage
import extra/undo
import widgets/toasts
import ./drawing { Drawing, Edit, traveler }
import ./hall
import ./holding { Load }
import ./link
import ./missed { is_safe_to_apply }
import ./puppet { Puppet }
import ./sample

// Typing a name is no step for Undo, so a name only comes back with a welcome that a gift replaced.
// `gifts_kept` tells one welcome from the next.
data Version { gifts_kept: Int, name: Text, picture: Drawing }

var gifts_kept = 0
var history = undo.History<Version>.new(max_steps: 200)

// Undo would erase whatever another tab has drawn, so that tab's change ends the history.
live saved = storage.slot("drawing", sample.first_drawing(), on.outside_change: @history.clear())

live saved_name = storage.slot("name", "")

// This many letters fit on the board.
pub const longest_name = 30

live gift = link.read(router.fragment())
pub live is_gift = @gift is not none
pub live is_link_broken = not @is_gift and not router.fragment().is_empty()
pub live has_own = @saved.found is not none or not @saved_name.value.is_empty()

// After an edit that couldn't be saved, the text is still unreadable, but the slot has a drawing.
pub live is_own_unreadable = not @is_gift and @saved.is_unreadable and @saved.found is none

pub live name = @gift?.name else @saved_name.value
pub live own_picture = @saved.value
pub live picture = @gift?.picture else @own_picture
pub live crowd = hall.crowd_of(@picture)
pub live loads = holding.loads_of(@picture, @crowd)
pub live banners = @loads.map(load => load.face).filter(face => not @picture.is_person(face))
pub live traveler_puppet = hall.traveler_of(@picture)
pub live can_undo = @history.can_undo()
pub live can_redo = @history.can_redo()

// The face alone, without what it holds. It's none for a banner.
pub fn puppet_of(face: Int) -> Puppet? {
  if face == traveler { return @traveler_puppet }
  @crowd.first_where(person => person.face == face)?.puppet
}

pub fn load_of(face: Int) -> Load? { @loads.first_where(load => load.face == face) }

// What a face is called where it can't be seen. The crowd is counted from the left.
pub fn name_of(face: Int) -> Text {
  if face == traveler { return "The traveler" }
  if @banners.find(face) is some(at) { return "Banner {at + 1}" }
  at = @crowd.find_where(person => person.face == face) else return "New face"
  "Face {at + 1}"
}

pub fn rename(new_name: Str) { @saved_name.set(new_name) }

// Makes the edits, as one step for Undo.
pub fn change(edits: [Edit]) {
  if @is_gift { return }
  seen = @saved.value
  var changed = newest()

  // The page only offers what's allowed, but a receiver may since have gone or become a banner.
  if not edits.all(
    it => is_safe_to_apply(it, changed.picture, seen) and changed.picture.allows(it)
  ) {
    toasts.show("Another tab has changed this, so nothing was done.")
    return
  }

  @history.change(edit changed, it => it.picture.apply_all(edits))
  keep(changed)
}

pub fn undo() {
  if @is_gift { return }
  var earlier = newest()
  if @history.undo(edit earlier) { keep(earlier) }
}

pub fn redo() {
  if @is_gift { return }
  var later = newest()
  if @history.redo(edit later) { keep(later) }
}

pub fn keep_gift() {
  sent = @gift else return
  @history.record(newest())
  keep(Version { gifts_kept: @gifts_kept + 1, name: sent.name, picture: sent.picture })
}

// A tab that was asleep may have missed another's changes. It mustn't save over them, or give
// someone new the number of a face that it hasn't seen.
pub fn catch_up() {
  @saved.read_again()
  @saved_name.read_again()
}

fn newest() -> Version {
  catch_up()
  Version { gifts_kept: @gifts_kept, name: @saved_name.value, picture: @saved.value }
}

fn keep(version: Version) {
  @saved.set(version.picture)
  if version.gifts_kept != @gifts_kept { rename(version.name) }
  @gifts_kept = version.gifts_kept
}
