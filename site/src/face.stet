// Draws a face in a pose. Every mark is one line, through exactly the points that `posed` gives.
import ./drawing { Ink }
import ./geometry { Area, Point }
import ./holding { Load }
import ./pen
import ./pose { Pose, full }
import ./puppet { Part, Puppet, head_motion, stature }

// Any children go between the paper and the ink.
pub view Face(puppet: Puppet, pose: Pose, children: view()) {
  <g class="face" transform={head_transform(puppet.head, pose)}>
    <Paper puppet={puppet}/>
    <Cheeks head={puppet.head} pose={pose}/>
    children()
    for part in puppet.parts { <Line part={part} pose={pose}/> }
  </g>
}

// Held marks are drawn straight from their strokes, so no pose can bend them. Any children go
// between the paper and the ink.
pub view Held(load: Load, children: view(), ...g) {
  <g class="held" ...>
    for i, paper in load.papers key i {
      <polygon class="paper" points={points_text(paper.points)}/>
    }
    children()
    for mark in load.marks {
      <polyline
        class="mark"
        data-role="held"
        points={points_text(mark.stroke)}
        stroke={mark.ink.color}
        fill={if pen.is_dot(mark.stroke) { mark.ink.color } else { "none" }}
      />
    }
  </g>
}

// The stroke that's under the pen, which has no role until the pen lifts.
pub view WetInk(points: [Point], ink: Ink) {
  if not points.is_empty() {
    <polyline class="mark wet" points={points_text(points)} stroke={ink.color} fill="none"/>
  }
}

pub fn view_box(area: Area) -> Text { "{area.left} {area.top} {area.width()} {area.height()}" }

pub fn points_text(points: [Point]) -> Text { points.map(point => "{point.x},{point.y}").join(" ") }

fn head_transform(head: Area, pose: Pose) -> Text {
  motion = head_motion(pose, stature(head))
  chin = "{head.center().x} {head.bottom}"
  "translate({motion.x} {motion.y}) rotate({F64(motion.tenths_of_degrees) / 10.0} {chin})"
}

// A dot is a tiny ring that's filled with ink, and a smile fills with color as it opens.
view Line(part: Part, pose: Pose) {
  live is_dot = pen.is_dot(part.home)
  live opening = if part.role == :mouth { F64(pose.delight) / F64(full) } else { 0.0 }

  <polyline
    class="mark"
    data-role={part.role.name}
    points={points_text(part.posed(pose))}
    stroke={part.ink.color}
    fill={if @is_dot { part.ink.color } else { "#e2596b" }}
    fill-opacity={if @is_dot { 1.0 } else { @opening }}
  />
}

// The head is cut out of paper, so that the hall doesn't show through it.
view Paper(puppet: Puppet) {
  live outlines = puppet.parts.filter(part => part.role == :head)
  live middle = puppet.head.center()

  if @outlines.is_empty() {
    <ellipse
      class="paper"
      cx={@middle.x}
      cy={@middle.y}
      rx={puppet.head.width() / 2.0}
      ry={puppet.head.height() / 2.0}
    />
  }
  for part in @outlines { <polygon class="paper" points={points_text(part.home)}/> }
}

view Cheeks(head: Area, pose: Pose) {
  <g class="cheeks" opacity={F64(pose.delight) / F64(full)}>
    for side in [-1, 1] {
      <ellipse
        cx={
          head.center().x + head.width() * (0.3 * F64(side) + 0.04 * F64(pose.look_x) / F64(full))
        }
        cy={head.center().y + 0.12 * head.height()}
        rx={0.1 * head.width()}
        ry={0.06 * head.height()}
      />
    }
  </g>
}
