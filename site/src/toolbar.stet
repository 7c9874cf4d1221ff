// The inks, and the buttons that change the whole drawing.
import icons { Icon }
import ./drawing { Ink }
import ./studio
import ./welcome

pub view Toolbar() {
  <div class="toolbar">
    <div class="inks" role="group" aria-label="Ink">
      for ink in Ink.all {
        <button
          class="plain ink"
          aria-label="{ink.label} ink"
          aria-pressed={studio.ink == ink}
          style.background-color={ink.color}
          on.click={studio.choose_ink(ink)}
        ></button>
      }
    </div>
    <button
      class="ghost icon"
      aria-label="Undo"
      data-tip="Undo"
      disabled={not welcome.can_undo}
      on.click={welcome.undo()}
    >
      <Icon name={icons.undo_2}/>
    </button>
    <button
      class="ghost icon"
      aria-label="Redo"
      data-tip="Redo"
      disabled={not welcome.can_redo}
      on.click={welcome.redo()}
    >
      <Icon name={icons.redo_2}/>
    </button>
    <button
      class="ghost"
      aria-label="Clear the crowd"
      disabled={welcome.crowd.is_empty() and welcome.banners.is_empty()}
      on.click={studio.clear_hall()}
    >
      <Icon name={icons.brush_cleaning}/><span class="wide-only">"Clear the crowd"</span>
    </button>
  </div>
}
