// The bodies that the page puts under the faces.
import ./build { Arm, Build, hand_radius }
import ./carrying { Carry, arms_of }
import ./face { Face, Held }
import ./geometry { Area }
import ./hall { Person, Place }
import ./holding { Load }
import ./pose { Pose }
import ./puppet { Puppet }

const coats: List<Literal> = [
  "#e8a13a", "#6a7fd1", "#e06a5c", "#f2c14e", "#9b6bb8", "#5aa87a", "#e58fb0",
]

pub fn coat_of(face: Int) -> Literal { coats[face.floor_mod(coats.size)] }

pub view Body(person: Person, load: Load?, pose: Pose) {
  live build = Build.of(person.puppet.head, pose)
  live half = @build.half / @build.scale
  live length = (hall.rail + 200.0 - @build.neck.y) / @build.scale
  live coat = coat_of(person.face)
  live arms = arms_of(@build, load?.grip, load?.carry(pose) else Carry {}, pose)

  <g class="body" data-wearer={person.face}>
    <g transform="translate({@build.neck.x} {@build.neck.y}) scale({@build.scale})">
      <rect class="hand neck" x="-45" y="-70" width="90" height="120"/>
      <rect x={-@half} y="10" width={2.0 * @half} height={@length} rx="120" fill={@coat}/>
      <path class="collar" d="M -70 20 l 70 80 l 70 -80"/>
    </g>
    for i, arm in @arms key i { <Limb arm={arm} scale={@build.scale} coat={@coat}/> }
  </g>
}

view Limb(arm: Arm, scale: F64, coat: Literal) {
  live reach = (arm.hand - arm.shoulder) / scale

  // The sleeve stops short of the hand, so as to leave most of it bare.
  live cuff = @reach * (1.0 - 65.0 / max(@reach.length(), 65.0))

  <g transform="translate({arm.shoulder.x} {arm.shoulder.y}) scale({scale})">
    <circle class="hand" cx={@reach.x} cy={@reach.y} r={hand_radius}/>
    <line class="arm" x2={@cuff.x} y2={@cuff.y} stroke={coat}/>
  </g>
}

pub view Carried(load: Load, pose: Pose) {
  live carry = load.carry(pose)
  live turn = "rotate({@carry.degrees()} {@carry.pivot.x} {@carry.pivot.y})"

  <Held
    load={load}
    data-holder={load.face}
    transform="translate({@carry.shift.x} {@carry.shift.y}) {@turn}"
  />
}

pub view Greeter(person: Person, pose: Pose) {
  <g class="greeter" data-face={person.face}><Face puppet={person.puppet} pose={pose}/></g>
}

const traveler_head = 380.0

// The traveler is drawn with their feet at 0, and their face is scaled to fit the body.
pub view Traveler(puppet: Puppet?, pose: Pose, place: Place, ...g) {
  live feet = hall.footing(place)
  live nearness = 0.4 + 0.6 * @feet.y / 2520.0
  live step = (F64(place - hall.doors) / 60.0).sin()

  <g class="traveler" transform="translate({@feet.x} {@feet.y}) scale({@nearness})" ...>
    <ellipse class="shadow" cx="-60" rx="250" ry="34"/>
    <g transform="rotate({-6.0 - 2.0 * @step} -190 -20)">
      <path class="handle" d="M -190 -230 V -330 h 70"/>
      <rect class="case" x="-280" y="-250" width="170" height="220" rx="30"/>
      <path class="straps" d="M -230 -240 v 200 M -160 -240 v 200"/>
      <circle class="wheel" cx="-195" cy="-22" r="24"/>
    </g>
    for side in [-1, 1] {
      <path
        class="leg"
        d="M 0 0 V 190 h 26"
        transform="translate({side * 36} -220) rotate({22.0 * @step * F64(side)})"
      />
    }
    <g transform="translate(0 {-10.0 * @step.abs()})">
      <g transform="translate(70 -420) rotate({-14.0 - 0.11 * F64(pose.delight) + 12.0 * @step})">
        <circle class="hand" cy="215" r="36"/>
        <line class="sleeve" y2="165"/>
      </g>
      <circle class="hand" cx="-160" cy="-330" r="36"/>
      <line class="sleeve" x1="-70" y1="-430" x2="-125" y2="-365"/>
      <rect class="jacket" x="-110" y="-500" width="220" height="320" rx="80"/>
      if puppet is some(drawn) {
        <g transform={onto_shoulders(drawn.head)}><Face puppet={drawn} pose={pose}/></g>
      } else {
        <circle class="hand" cy={-470.0 - traveler_head / 2.0} r={traveler_head / 2.0}/>
      }
    </g>
  </g>
}

fn onto_shoulders(head: Area) -> Text {
  scale = traveler_head / max(head.span(), 200.0)
  "translate(0 -470) scale({scale}) translate({-head.center().x} {-head.bottom})"
}
