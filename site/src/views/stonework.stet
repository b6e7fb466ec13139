// The carved stone behind the glass. It's a neutral gray, so that it tints none of the panes.
import ../rules/design { Grade }
import ../rules/frame
import ./tracery

pub view Stonework(grade: Grade) {
  <g aria-hidden="true">
    <circle class="rim" r="508"/>
    <circle class="beads" r="506" pathLength="120"/>
    <circle class="slab" r="494"/>
    for spoke in 0..frame.spokes {
      <g transform="rotate({tracery.angle_of(spoke)})">
        <circle class="roundel" cy={-tracery.roundel_distance} r={tracery.roundel_radius + 3.0}/>
        <g transform="rotate({tracery.spoke_angle / 2.0})">
          <circle class="eyelet" cy="-464" r="15"/>
          <circle class="eyelet" cy="-305" r="10"/>
        </g>
      </g>
    }
    for socket in frame.sockets {
      <path
        class="molding"
        d={tracery.outline(socket, grade)}
        transform="rotate({tracery.angle_of(socket)})"
      />
    }
    // The keystone marks where the hues begin and end, and points the way that they run.
    <path class="keystone" d="M -30 -518 H 30 L 22 -446 H -22 Z"/>
    <path class="chevron" d="M -7 -497 L 8 -483 L -7 -469"/>
    <circle class="roundel" r="56"/>
    for lobe in 0..6 {
      <circle class="eyelet" cy="-31" r="13" transform="rotate({60 * lobe})"/>
    }
    <circle class="eyelet" r="13"/>
  </g>
}
