import ./hall
import ./people { Greeter }
import ./pose
import ./sample
import ./scenery

live crowd = hall.crowd_of(sample.first_drawing())

view Page() {
  <main>
    <h1>"Faces at Arrivals"</h1>
    <svg id="hall" viewBox="0 0 {hall.width} {hall.height}" aria-label="The arrivals hall">
      <scenery.Backdrop/>
      <scenery.Doors opening={0.0}/>
      for person in @crowd { <Greeter person={person} pose={pose.rest}/> }
      <scenery.Barrier/>
    </svg>
  </main>
}
