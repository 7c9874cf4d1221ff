// The bodies that the page puts under the faces.
import ./face { Face }
import ./hall { Person }
import ./pose { Pose, full }

const coats: List<Literal> = [
  "#e8a13a", "#6a7fd1", "#e06a5c", "#f2c14e", "#9b6bb8", "#5aa87a", "#e58fb0",
]

pub view Greeter(person: Person, pose: Pose) {
  live head = person.puppet.head
  live half = (0.42 * @head.width()).clamp(120.0, 260.0)
  live length = max(hall.rail - @head.bottom, 0.0) + 200.0
  live coat = coats[person.face.floor_mod(coats.size)]

  // The arms go up in delight, and wave with each hop.
  live raised = F64(pose.delight) / F64(full) * (140.0 + F64(pose.lift) / 50.0)

  <g class="greeter" data-face={person.face}>
    <g transform="translate({@head.center().x} {min(@head.bottom, hall.rail) - 0.04 * F64(pose.lift)})">
      for side in [-1, 1] {
        <g transform="scale({side} 1) translate({@half - 50.0} 100) rotate({-12.0 - @raised})">
          <circle class="hand" cy="345" r="50"/>
          <line class="arm" y2="280" stroke={@coat}/>
        </g>
      }
      <rect class="hand" x="-45" y="-70" width="90" height="120"/>
      <rect x={-@half} y="10" width={2.0 * @half} height={@length} rx="120" fill={@coat}/>
      <path class="collar" d="M -70 20 l 70 80 l 70 -80"/>
    </g>
    <Face puppet={person.puppet} pose={pose}/>
  </g>
}
