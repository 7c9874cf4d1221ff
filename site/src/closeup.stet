// The side panel, where one face is drawn large and tried out.
import icons { Icon }
import widgets/tabs
import ./drawing { traveler }
import ./face { Face, Held, WetInk, view_box }
import ./geometry { Point }
import ./gesture
import ./give_to { GiveTo }
import ./marks { Highlights, Marks }
import ./moods { Rehearsal }
import ./motion
import ./pose
import ./portrait { Portrait }
import ./signs { Invitation }
import ./studio { Switch }
import ./welcome

// How far an arrow key moves someone.
const nudge = 50

// The traveler, the crowd from left to right, the banners, and any blank that's being started.
live faces = {
  drawn = [traveler] + welcome.crowd.map(person => person.face) + welcome.banners
  if drawn.has(studio.chosen) { drawn } else { drawn + [studio.chosen] }
}

pub view Closeup() {
  <section class="closeup" aria-label="Close-up">
    <div class="faces">
      <tabs.Tabs
        id="faces"
        aria-label="Faces"
        items={@faces}
        selected={studio.chosen}
        on.select={studio.choose(value)}
      >
        view label(face) { <Portrait face={face}/> }
      </tabs.Tabs>
      <button
        class="icon"
        aria-label="Add a face"
        data-tip={if studio.free_spot is none { "The row is full" } else { "Add a face" }}
        aria-disabled={studio.free_spot is none}
        on.click={studio.begin_face()}
      >
        <Icon name={icons.plus}/>
      </button>
    </div>
    <tabs.Panel id="faces" class="workbench">
      <Pad/>
      if studio.chosen_puppet is some(puppet) {
        <div>
          <Toggle switch={:holding}/>
          <Toggle switch={:moving} on.keydown={move_by_key(event)}/>
        </div>
        <Rehearsals/>
        <Marks puppet={puppet}/>
        <footer>
          if studio.chosen != traveler and welcome.picture.is_person(studio.chosen) {
            <label>
              <input
                type="checkbox"
                checked={welcome.picture.family.has(studio.chosen)}
                on.change={studio.set_family(studio.chosen, checked)}
              />
              "Family"
            </label>
          }
          <GiveTo/>
          <button class="ghost small" on.click={studio.erase_chosen()}>
            <Icon name={icons.trash_2}/>"Erase this face"
          </button>
        </footer>
      } else {
        <p class="muted">
          "Draw a head on the paper, and then eyes, brows and a mouth. A tap makes a dot."
        </p>
        <button on.click={studio.doodle_chosen()}>
          <Icon name={icons.dices}/>"Doodle one for me"
        </button>
      }
    </tabs.Panel>
  </section>
}

view Pad() {
  <div class="pad">
    <svg
      id="pad"
      class.picking={studio.is_picking}
      viewBox={view_box(studio.closeup.shown)}
      role="img"
      aria-label="Paper for drawing: {welcome.name_of(studio.chosen)}"
      on.pointerdown={gesture.press_in_closeup(event)}
      on.pointermove={gesture.move(event, studio.closeup.shown)}
      on.pointerup={gesture.lift(event)}
      on.pointercancel={gesture.cancel(event)}
    >
      if studio.chosen_puppet is some(puppet) {
        if welcome.load_of(studio.chosen) is some(load) {
          // Here the face mustn't hide a Held mark, so only their paper goes behind it.
          <Held load={load}>
            <Rehearser/>
            <Highlights parts={puppet.parts.filter(part => part.role == :held)} pose={pose.rest}/>
          </Held>
        } else {
          <Rehearser/>
        }
      } else {
        <Invitation spot={studio.closeup.head_spot()}/>
      }
      <WetInk points={gesture.wet_ink_on(:closeup)} ink={studio.ink}/>
    </svg>
    if studio.chosen_puppet is not none { <Tools/> }
  </div>
}

view Rehearser() {
  if welcome.puppet_of(studio.chosen) is some(puppet) {
    <Face puppet={puppet} pose={motion.rehearsed}>
      <Highlights parts={puppet.parts} pose={motion.rehearsed}/>
    </Face>
  }
}

view Tools() {
  <div class="segmented tools" role="group" aria-label="Tool">
    <button
      class="small icon"
      aria-label="Draw"
      data-tip="Draw"
      aria-pressed={not studio.is_picking}
      on.click={studio.choose_tool(:pen)}
    >
      <Icon name={icons.pencil}/>
    </button>
    <button
      class="small icon"
      aria-label="Pick"
      data-tip="Pick a mark"
      aria-pressed={studio.is_picking}
      on.click={studio.choose_tool(:picker)}
    >
      <Icon name={icons.mouse_pointer_2}/>
    </button>
  </div>
}

view Toggle(switch: Switch, ...input) {
  live is_on = studio.switched_on == switch

  <div class="toggle" class.on={@is_on}>
    <label>
      <input
        type="checkbox"
        role="switch"
        checked={@is_on}
        disabled={studio.chosen == traveler}
        on.change={studio.set_switch(if checked { switch } else { none })}
        ...
      />
      {switch.label}
    </label>
    if @is_on { <strong>"for {welcome.name_of(studio.chosen)}"</strong> }
  </div>
}

fn move_by_key(event: KeyEvent) {
  if not studio.is_moving { return }

  studio.move_chosen(match event.key {
    "ArrowLeft" => Point { x: -nudge }
    "ArrowRight" => Point { x: nudge }
    "ArrowUp" => Point { y: -nudge }
    "ArrowDown" => Point { y: nudge }
    else => return
  })

  event.prevent_default()
}

view Rehearsals() {
  <div class="segmented rehearsals" role="group" aria-label="Try an expression">
    for rehearsal in Rehearsal.all {
      <button
        class="small"
        aria-pressed={studio.rehearsal == rehearsal}
        on.click={studio.rehearse(rehearsal)}
      >
        {rehearsal.label}
      </button>
    }
  </div>
}
