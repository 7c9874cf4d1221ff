// The hall with everyone in it.
import ./build
import ./drawing { traveler }
import ./face { WetInk }
import ./gesture
import ./hall
import ./motion
import ./people { Body, Carried, Greeter, Traveler }
import ./pose
import ./scenery
import ./signs
import ./studio
import ./welcome

// How far an arrow key moves the traveler.
const pace = 200

pub view Stage() {
  live back_to_front = hall.back_to_front(studio.shown_crowd)
  live heart_places = hall.heart_places(studio.shown_crowd)
  live ribbon_sides = build.ribbon_sides(studio.shown_crowd, @heart_places)

  // A gap in the front row asks to be filled, until the traveler comes out or a switch is on.
  live invited = if motion.is_out or welcome.is_gift or studio.switched_on is not none {
    none
  } else {
    hall.gap_in_front(welcome.crowd)
  }

  <svg
    id="hall"
    class.gift={welcome.is_gift}
    class.moving={studio.is_moving}
    viewBox="0 0 {hall.width} {hall.height}"
    role="group"
    aria-label="The arrivals hall"
    on.pointerdown={gesture.press_in_hall(event)}
    on.pointermove={gesture.move(event, hall.whole)}
    on.pointerup={gesture.lift(event)}
    on.pointercancel={gesture.cancel(event)}
  >
    <scenery.Backdrop/>
    <signs.Board/>
    if @invited is some(spot) { <signs.Invitation spot={spot}/> }
    <scenery.Doors is_open={motion.is_out}/>
    // The bodies all go first, so that nobody's arm hides a neighbor's smile.
    for person in @back_to_front {
      <Body
        person={person}
        load={studio.shown_loads.first_where(load => load.face == person.face)}
        pose={motion.pose_of(person.face)}
      />
    }
    for i, person in studio.shown_crowd {
      if @ribbon_sides[i] is some(side) {
        <signs.Ribbon person={person} side={side} x={@heart_places[i]}/>
      }
    }
    for load in studio.shown_loads { <Carried load={load} pose={motion.pose_of(load.face)}/> }
    for person in @back_to_front {
      <Greeter person={person} pose={motion.pose_of(person.face)}/>
    }
    <scenery.Barrier/>
    for i, person in studio.shown_crowd {
      <signs.FamilyHeart
        person={person}
        x={@heart_places[i]}
        width={hall.heart_width(studio.shown_crowd.size)}
        has_ribbon={@ribbon_sides[i] is not none}
      />
      if motion.pose_of(person.face).delight > pose.full / 2 { <signs.Joy person={person}/> }
    }
    <Traveler
      puppet={welcome.traveler_puppet}
      pose={motion.pose_of(traveler)}
      place={motion.place}
      role="slider"
      tabindex="0"
      aria-label="The traveler's walk"
      aria-valuenow={100 * (motion.place - hall.doors) / (hall.far_end - hall.doors)}
      on.keydown={walk_by_key(event)}
    />
    if not motion.is_out { <scenery.FrostedGlass/> }
    if studio.switched_on is some(switch) and studio.chosen_puppet is some(puppet) {
      <signs.SwitchNotice switch={switch} subject={puppet.head.shifted(studio.dragged_by)}/>
    }
    <WetInk points={gesture.wet_ink_on(:hall)} ink={studio.ink}/>
  </svg>
}

fn walk_by_key(event: KeyEvent) {
  match event.key {
    "ArrowRight" | "ArrowUp" => motion.lead_by(pace)
    "ArrowLeft" | "ArrowDown" => motion.lead_by(-pace)
    "Home" => motion.lead_to(hall.doors)
    "End" => motion.lead_to(hall.far_end)
    else => return
  }

  event.prevent_default()
}
