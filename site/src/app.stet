import icons { Icon }
import widgets/shortcuts { Command }
import widgets/tooltips
import ./closeup { Closeup }
import ./gesture
import ./hall
import ./motion
import ./stage { Stage }
import ./studio
import ./toolbar { Toolbar }
import ./welcome

type Shortcut = undo | redo | erase | abandon

const commands = [
  Command { id: Shortcut.undo, label: "Undo", keys: "mod+z" },
  Command { id: Shortcut.redo, label: "Redo", keys: "mod+shift+z" },
  Command { id: Shortcut.erase, label: "Erase the picked mark", keys: "delete" },
  Command { id: Shortcut.abandon, label: "Drop the stroke that's being drawn", keys: "escape" },
]

var listener = shortcuts.Listener()

fn run(shortcut: Shortcut) {
  match shortcut {
    :undo => welcome.undo()
    :redo => welcome.redo()
    :erase => studio.erase_picked()
    :abandon => gesture.abandon()
  }
}

view Page() {
  <main on.keydown={if @listener.press(event, commands) is some(shortcut) { run(shortcut) }}>
    <header class="masthead">
      <h1>"Faces at Arrivals"</h1>
      <Toolbar/>
    </header>
    <section class="theater" aria-label="The welcome">
      <div class="frame"><Stage/></div>
      <Controls/>
    </section>
    <Closeup/>
    <tooltips.Tooltips/>
  </main>
}

view Controls() {
  <div class="controls">
    if motion.is_out {
      <button on.click={motion.lead_to(hall.doors)}>
        <Icon name={icons.rotate_ccw}/>"Back to the doors"
      </button>
    } else {
      <button class="primary" on.click={motion.stroll_past()}>
        <Icon name={icons.play}/>"Walk them in"
      </button>
    }
    <p role="status">{news()}</p>
    <label>
      <input
        type="checkbox"
        role="switch"
        checked={motion.is_still}
        on.change={motion.set_still(checked)}
      />
      "Hold still"
    </label>
  </div>
}

fn news() -> Text {
  family = welcome.crowd.count(person => person.is_family)
  if not motion.is_out { return "Drag the traveler out through the doors." }
  "Spotted by {motion.found_count} of {family} in the family."
}
