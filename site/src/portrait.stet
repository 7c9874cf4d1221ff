// The small picture that someone is chosen by.
import icons { Icon }
import ./drawing { traveler }
import ./face { Face, Held, view_box }
import ./people { coat_of }
import ./pose
import ./welcome

pub view Portrait(face: Int) {
  live drawn = welcome.puppet_of(face)
  live held = welcome.load_of(face)
  live subject = if @drawn is some(puppet) { some(puppet.head) } else { @held?.area }

  <span class="portrait">
    if @subject is some(area) {
      <svg viewBox={view_box(area.squared().grown(0.16 * area.span()))} aria-hidden="true">
        // Two faces may be alike, so the coat shows too.
        if face != traveler and @drawn is not none {
          <ellipse
            cx={area.center().x}
            cy={area.center().y + 0.7 * area.span()}
            rx={0.6 * area.span()}
            ry={0.34 * area.span()}
            fill={coat_of(face)}
          />
        }
        if @held is some(load) { <Held load={load}/> }
        if @drawn is some(puppet) { <Face puppet={puppet} pose={pose.rest}/> }
      </svg>
    }
    if face == traveler { <span class="tag"><Icon name={icons.luggage}/></span> }
    <span class="sr-only">{welcome.name_of(face)}</span>
  </span>
}
