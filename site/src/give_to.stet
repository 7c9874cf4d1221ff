// Lets the person say whose a mark is.
import icons { Icon }
import widgets/menus
import ./drawing { Way, traveler }
import ./portrait { Portrait }
import ./studio
import ./welcome

pub view GiveTo() {
  live receivers = welcome.crowd.filter(person => person.face != studio.chosen)

  <menus.Popover
    class="small"
    popup_label="Who gets it"
    disabled={studio.chosen == traveler or @receivers.is_empty()}
  >
    view label() { <Icon name={icons.gift}/>"Give to" }
    <p class="lot">
      if studio.picked_part is none {
        "Give all of {welcome.name_of(studio.chosen)}'s marks to:"
      } else {
        "Give the picked mark to:"
      }
    </p>
    for person in @receivers { <Receiver face={person.face}/> }
  </menus.Popover>
}

view Receiver(face: Int) {
  live name = welcome.name_of(face)

  <div class="receiver">
    <Portrait face={face}/>
    <span class="name" aria-hidden="true">{@name}</span>
    for way in Way.all {
      <button
        class="small"
        aria-label="Give to {@name}, {way.label}"
        on.click={
          menus.close_popover()
          studio.give(face, way)
        }
      >
        {way.label}
      </button>
    }
  </div>
}
