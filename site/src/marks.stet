// Shows what the page took each mark for, and lets the person say otherwise.
import icons { Icon }
import ./drawing { Role, traveler }
import ./face { points_text, view_box }
import ./geometry { Area }
import ./pose { Pose }
import ./puppet { Part, Puppet }
import ./studio

pub view Marks(puppet: Puppet) {
  <div class="chips" role="group" aria-label="Marks" tabindex="-1">
    for i, part in puppet.parts { <Chip part={part} number={i + 1}/> }
  </div>
  if studio.picked_part is some(part) {
    <Corrector part={part}/>
  } else {
    <p class="muted">"Guessed wrong? Pick a mark to give it another role."</p>
  }
}

view Chip(part: Part, number: Int) {
  live area = Area.around(part.home).squared()
  live note = if part.is_corrected { ", set by you" } else { "" }

  <button
    class="plain chip"
    data-role={part.role.name}
    aria-label="Mark {number}: {part.role.label}{@note}"
    aria-pressed={studio.picked_part?.id == part.id}
    on.click={studio.toggle_pick(part.id)}
  >
    <svg viewBox={view_box(@area.grown(20.0 + 0.1 * @area.span()))} aria-hidden="true">
      <polyline points={points_text(part.home)}/>
    </svg>
    {part.role.label}
    if part.is_corrected { <span class="pin"><Icon name={icons.pin}/></span> }
  </button>
}

view Corrector(part: Part) {
  <div class="corrector">
    <div class="roles" role="group" aria-label="This mark's role">
      for role in Role.all {
        <button
          class="plain role"
          data-role={role.name}
          aria-pressed={part.role == role}
          disabled={role == :held and studio.chosen == traveler}
          on.click={studio.correct_picked(role)}
        >
          {role.label}
        </button>
      }
    </div>
    <p class="muted">
      {
        if part.is_corrected {
          "You set this role, so it stays."
        } else {
          "This is the page's guess."
        }
      }
      if part.role == :extra { " An extra just moves with the head." }
      if part.role == :held { " What's held is never bent." }
    </p>
    <div class="row">
      <button class="small" disabled={not part.is_corrected} on.click={studio.correct_picked(none)}>
        "Let the page guess"
      </button>
      <button class="small" on.click={studio.erase_picked()}>
        <Icon name={icons.eraser}/>"Erase mark"
      </button>
    </div>
  </div>
}

// A highlighter's stripe for each mark, in the color of its role, to go under the ink.
pub view Highlights(parts: [Part], pose: Pose) {
  for part in parts {
    <polyline
      class="highlight"
      class.picked={studio.picked_part?.id == part.id}
      class.faded={studio.picked_part is some(picked) and picked.id != part.id}
      data-role={part.role.name}
      points={points_text(part.posed(pose))}
    />
  }
}
