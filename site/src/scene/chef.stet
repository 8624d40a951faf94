// The cook on the unicycle, drawn with the bottom of the wheel at the origin.
import ../rules/rider { Rider, worrying_lean }
import ../rules/vector { Vector }
import ./pose { Limb, Pose, hub, tongs, wheel_radius }
import ./svg { line_through, rotate, translate }

// `pan` is the middle of the pan, which is drawn separately.
pub view Chef(rider: Rider, pan: Vector) {
  live stance = Pose(rider, pan)
  live body = "{translate(hub)} {rotate(@stance.tilt)}"

  <g class="chef">
    <Arm limb={@stance.free_arm}/>
    <Leg limb={@stance.far_leg} is_far={true}/>
    <Wheel roll={@stance.roll}/>
    <g transform={@body}>
      <path class="fork" d="M 0 0 V -68"/>
      <path class="red" d="M -22 -76 h 40 q 4 8 -8 9 h -24 q -10 -1 -8 -9 Z"/>
    </g>
    <Leg limb={@stance.near_leg} is_far={false}/>
    <g class="body" transform={@body}>
      <Jacket/>
      <Head is_worried={rider.lean.abs() > worrying_lean}/>
    </g>
    for side in [1, -1] {
      path = line_through(tongs(@stance.pan_arm.end, @stance.pan_socket, F64(side)))
      <path class="tongs-edge" d={path}/>
      <path class="tongs" d={path}/>
    }
    <Arm limb={@stance.pan_arm}/>
  </g>
}

fn bones(limb: Limb) -> Text { line_through([limb.root, limb.joint, limb.end]) }

view Wheel(roll: F64) {
  <g transform="{translate(hub)} {rotate(roll)}">
    for i in 0..6 {
      <path class="spoke" d="M -28 0 H 28" transform="rotate({i * 30})"/>
    }
    <circle class="tire" r={wheel_radius - 4.0}/>
    <circle class="rim" r={wheel_radius - 7.5}/>
    <path class="fork" d="M -15 0 H 15"/>
    <circle class="gold" r="5"/>
  </g>
}

view Leg(limb: Limb, is_far: Bool) {
  <g class.far={is_far}>
    <path class="limb-edge" d={bones(limb)}/>
    <path class="sleeve" d={bones(limb)}/>
    <path class="stripes" d={bones(limb)}/>
    <path
      class="shoe"
      transform={translate(limb.end)}
      d="M -8 -5 h 12 q 10 3 16 -3 q 3 13 -9 13 h -19 Z"
    />
  </g>
}

view Arm(limb: Limb) {
  <path class="limb-edge" d={bones(limb)}/>
  <path class="sleeve" d={bones(limb)}/>
  <circle class="skin" r="8" transform={translate(limb.end)}/>
}

view Jacket() {
  <path class="white" d="M -13 -148 q -20 16 -19 48 q 0 26 27 26 q 34 0 35 -29 q 0 -31 -18 -45 Z"/>
  <path class="red" d="M -31 -94 q 30 9 60 -1 q -2 7 -5 11 q -24 8 -52 0 Z"/>
  <path class="buttons" d="M 15 -130 h 0.1 M 20 -118 h 0.1 M 22 -106 h 0.1"/>
}

view Head(is_worried: Bool) {
  <path class="red" d="M -12 -148 l -20 -8 l 3 10 l -7 9 Z"/>
  <circle class="skin" cx="3" cy="-170" r="22"/>
  <path class="red" d="M -14 -153 q 14 9 28 2 l -1 8 q -14 5 -28 -3 Z"/>
  <path class="hair" d="M -17 -184 h 10 q 2 10 -3 15 q -4 2 -6 8 q -6 -10 -1 -23 Z"/>
  <circle class="cheek" cx="5" cy="-165" r="5"/>
  if is_worried {
    <circle class="white" cx="13" cy="-176" r="5.5"/>
    <ellipse class="hair" cx="17" cy="-154" rx="3" ry="4"/>
  }
  <circle class="hair" cx="14" cy="-176" r="1.4"/>
  <path
    class="hair"
    d="M 22 -165 q -8 -1 -12 3 q -5 2 -7 -3 q -1 11 10 8 q 6 -1 9 -4 q 12 8 15 -4 q -7 4 -15 0 Z"
  />
  <ellipse class="nose" cx="26" cy="-169" rx="7" ry="6"/>
  <g transform="rotate(-9 0 -186)">
    <path
      class="white"
      d="M -16 -198 v -14 a 14 14 0 0 1 -1 -27 a 19 17 0 0 1 36 -2 a 14 14 0 0 1 3 29 v 14 Z"
    />
    <path class="pleats" d="M -6 -200 v -16 M 3 -200 v -20 M 12 -200 v -16"/>
    <rect class="white" x="-18" y="-198" width="42" height="13" rx="3"/>
  </g>
}
