import widgets/shortcuts { Command }
import widgets/tooltips
import ./closeup { Closeup }
import ./controls { Controls }
import ./gesture
import ./stage { Stage }
import ./studio
import ./toolbar { Toolbar }
import ./welcome

type Shortcut = undo | redo | erase | abandon

const commands = [
  Command { id: Shortcut.undo, label: "Undo", keys: "mod+z" },
  Command { id: Shortcut.redo, label: "Redo", keys: "mod+shift+z" },
  Command { id: Shortcut.erase, label: "Erase the picked mark", keys: "delete" },
  Command { id: Shortcut.abandon, label: "Drop the stroke that's being drawn", keys: "escape" },
]

var listener = shortcuts.Listener()

fn run(shortcut: Shortcut) {
  match shortcut {
    :undo => welcome.undo()
    :redo => welcome.redo()
    :erase => studio.erase_picked()
    :abandon => gesture.abandon()
  }
}

view Page() {
  <main on.keydown={if @listener.press(event, commands) is some(shortcut) { run(shortcut) }}>
    <header class="masthead">
      <hgroup>
        <h1>"Faces at Arrivals"</h1>
        <p>"Doodle any face, and it will wait, search and light up."</p>
      </hgroup>
      <Toolbar/>
    </header>
    <section class="theater" aria-label="The welcome">
      <div class="frame"><Stage/></div>
      <Controls/>
    </section>
    <Closeup/>
    <tooltips.Tooltips/>
  </main>
}
