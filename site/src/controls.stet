// What's under the hall: the buttons that play the scene, and a line on how it's going.
import icons { Icon }
import ./hall
import ./motion
import ./sharing { ShareButton }
import ./welcome

pub view Controls() {
  <div class="controls">
    <button
      class.primary={not motion.is_out}
      on.click={if motion.is_out { motion.lead_to(hall.doors) } else { motion.stroll_past() }}
    >
      if motion.is_out {
        <Icon name={icons.rotate_ccw}/>"Back to the doors"
      } else {
        <Icon name={icons.play}/>"Walk them in"
      }
    </button>
    <p id="news" role="status">{news()}</p>
    <label>
      <input
        type="checkbox"
        role="switch"
        checked={motion.is_still}
        on.change={motion.set_still(checked)}
      />
      "Hold still"
    </label>
  </div>
}

pub view Sending() {
  <div class="controls">
    <label class="who">
      "Who's coming home?"
      <input
        maxlength={welcome.longest_name}
        placeholder="Their name"
        autocomplete="off"
        value={welcome.name}
        on.input={welcome.rename(value)}
      />
    </label>
    <ShareButton/>
  </div>
}

fn news() -> Text {
  family = welcome.crowd.count(person => person.is_family)
  if welcome.is_gift and family == 0 { return "Drag the traveler past." }
  if welcome.crowd.is_empty() { return "Nobody's here yet. Draw a head behind the barrier." }
  if motion.is_still { return "Every face is just as it was drawn." }
  if family == 0 {
    return "Nobody here is family yet. Tap a heart on the barrier."
  }

  if not motion.is_out {
    return "Drag the traveler past. The faces with a heart are family."
  }

  if motion.found_count == family { return "All the family have spotted them. Welcome home!" }
  "Spotted by {motion.found_count} of {family} in the family."
}
