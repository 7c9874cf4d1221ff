import widgets/dialog
import widgets/shortcuts { Command }
import widgets/toasts
import widgets/tooltips
import ./closeup { Closeup }
import ./controls { Controls, Sending }
import ./gesture
import ./sharing { GiftButtons }
import ./stage { Stage }
import ./studio
import ./toolbar { Toolbar }
import ./welcome

type Shortcut = undo | redo | erase | abandon

const commands = [
  Command { id: Shortcut.undo, label: "Undo", keys: "mod+z" },
  Command { id: Shortcut.redo, label: "Redo", keys: "mod+shift+z" },
  Command { id: Shortcut.erase, label: "Erase the picked mark", keys: "delete" },
  Command { id: Shortcut.abandon, label: "Drop the stroke or the move", keys: "escape" },
]

var listener = shortcuts.Listener()

fn run(shortcut: Shortcut) {
  match shortcut {
    :undo => welcome.undo()
    :redo => welcome.redo()
    :erase => studio.erase_picked()
    :abandon => gesture.abandon()
  }
}

view Page() {
  <main
    class.watching={welcome.is_gift}
    on.keydown={if @listener.press(event, commands) is some(shortcut) { run(shortcut) }}
  >
    <header class="masthead">
      <hgroup>
        <h1>"Faces at Arrivals"</h1>
        <p>
          if welcome.is_gift {
            "Someone drew this welcome by hand."
          } else {
            "Doodle any face, and it will wait, search and light up."
          }
        </p>
      </hgroup>
      if welcome.is_gift { <GiftButtons/> } else { <Toolbar/> }
    </header>
    <section class="theater" aria-label="The welcome">
      if welcome.is_link_broken {
        <p class="alert warning" role="alert">
          "That link couldn't be read. It may have been cut short."
          if not welcome.is_own_unreadable { " This is your own drawing." }
        </p>
      }
      if welcome.is_own_unreadable {
        <p class="alert warning" role="alert">
          "Your saved drawing couldn't be read. This is the page's own crowd."
        </p>
      }
      <div class="hall-box"><Stage/></div>
      <Controls/>
      if not welcome.is_gift { <Sending/> }
    </section>
    if not welcome.is_gift { <Closeup/> }
  </main>
  <tooltips.Tooltips/>
  <toasts.ToastList/>
  <dialog.ConfirmDialog/>
}
