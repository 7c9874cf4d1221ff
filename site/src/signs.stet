// The things in the hall that say something: the board, the hearts and the notes on drawing.
import ./build { Build }
import ./geometry { Area, Vector }
import ./hall { Person }
import ./motion
import ./people { coat_of }
import ./studio { Switch }
import ./welcome

const heart = "M 0 62 C -120 -16 -52 -104 0 -38 C 52 -104 120 -16 0 62 Z"
const heart_ring = "M 0 -100 A 100 100 0 0 0 0 100 A 100 100 0 0 0 0 -100"

pub view Board() {
  live name = if welcome.name.is_blank() { "SOMEONE DEAR" } else { welcome.name.trim() }
  live is_home = motion.found_count > 0
  live status = if @is_home { "HOME" } else if motion.is_out { "ARRIVING" } else { "LANDED" }

  <g class="board" class.home={@is_home}>
    <rect class="case" x="1050" y="40" width="2600" height="240" rx="30"/>
    <text class="heading" x="1120" y="116">
      {if @is_home { "WELCOME HOME" } else { "WAITING FOR" }}
    </text>
    <text class="name" x="1120" y="236" font-size={min(120, 2800 / max(@name.char_count(), 1))}>
      {@name}
    </text>
    <text class="status" x="3580" y="200">{@status}</text>
  </g>
}

// The heart on the barrier under someone, which says whether they're family. Its ring matches their
// coat.
pub view FamilyHeart(person: Person, x: Int, width: Int, has_ribbon: Bool) {
  live scale = F64(width) / F64(hall.widest_heart)
  live to_rail = if has_ribbon { " V {-170.0 / @scale}" } else { "" }

  <g
    class="badge-heart"
    transform="translate({x} 1750)"
    role="checkbox"
    tabindex="0"
    aria-label="{welcome.name_of(person.face)} is family"
    aria-disabled={welcome.is_gift}
    aria-checked={person.is_family}
    on.pointerdown={event.stop_propagation()}
    on.click={studio.set_family(person.face, not person.is_family)}
    on.keydown.space.prevent={studio.set_family(person.face, not person.is_family)}
  >
    // A small heart still takes a tap that's a little high or low.
    if @scale < 1.0 {
      <rect class="reach" x={-F64(width) / 2.0} y="-120" width={width} height="240"/>
    }
    <g transform="scale({@scale})">
      <circle class="target" r={hall.widest_heart / 2}/>
      <Cord d="{heart_ring}{@to_rail}" coat={coat_of(person.face)}/>
      <path class="heart" d={heart} transform="translate(0 8) scale(1.05)"/>
    </g>
  </g>
}

// Runs from a coat to the rail, where the one from its heart meets it.
pub view Ribbon(person: Person, side: Int, x: Int) {
  live body = Build.of(person.puppet.head, motion.pose_of(person.face))
  live pin = @body.lapel(side)

  <g class="ribbon" data-wearer={person.face}>
    <Cord d="M {@pin.x} {@pin.y} L {x} {hall.rail}" coat={coat_of(person.face)}/>
    <g transform="translate({@pin.x} {@pin.y}) scale({0.25 + 0.2 * @body.scale})">
      <path class="pin" class.family={person.is_family} d={heart}/>
    </g>
  </g>
}

view Cord(d: Str, coat: Literal) {
  <path class="cord edge" d={d}/>
  <path class="cord" d={d} stroke={coat}/>
}

// Hearts drift up from someone who has found the traveler.
pub view Joy(person: Person) {
  live head = person.puppet.head

  <g class="joy" transform="translate({@head.center().x} {@head.top})">
    for side in [-1, 0, 1] {
      <g transform="translate({0.42 * F64(side) * @head.width()} {side.abs() * 60 - 130}) scale(0.6)">
        <path d={heart}/>
      </g>
    }
  </g>
}

pub view Invitation(spot: Vector) {
  <g class="invitation" transform="translate({spot.x} {spot.y})">
    <ellipse rx="225" ry="255"/>
    <text y="-20">"Draw a"</text>
    <text y="80">"face here"</text>
  </g>
}

// While a switch is on, this rings whoever it's for, and names them.
pub view SwitchNotice(switch: Switch, subject: Area) {
  live ring = subject.grown(50.0)
  live name = welcome.name_of(studio.chosen)

  <g class="notice {switch.name}">
    <rect
      class="ring"
      x={@ring.left}
      y={@ring.top}
      width={@ring.width()}
      height={@ring.height()}
      rx="110"
    />
    <rect class="strip" x="1250" y="1960" width="2200" height="170" rx="85"/>
    <text x="2350" y="2078">
      if switch == :moving {
        "Moving {@name}: drag behind the barrier"
      } else if welcome.banners.has(studio.chosen) {
        "Adding to {@name}"
      } else {
        "Drawing something for {@name} to hold"
      }
    </text>
  </g>
}
