// The sky and the town, which pass more slowly the farther off they are.
import ../camera { Camera }
import ../rules/vector { Vector }
import ./skyline { Skyline }
import ./svg { translate }

const far_town = Skyline(3, 90)
const middle_town = Skyline(11, 70)
const near_town = Skyline(8, 50)

const clouds = [
  (90.0, -300.0, 1.1), (520.0, -190.0, 0.7), (830.0, -340.0, 0.85), (1240.0, -230.0, 1.3),
]

pub view Backdrop(camera: Camera) {
  live size = camera.size

  <defs>
    <linearGradient id="sky" x2="0" y2="1">
      <stop class="sky-top" offset="0"/>
      <stop class="sky-middle" offset="0.42"/>
      <stop class="sky-low" offset="0.72"/>
    </linearGradient>
    <radialGradient id="sunshine">
      <stop offset="0" stop-color="#fff3c4" stop-opacity="0.75"/>
      <stop offset="1" stop-color="#ffd58a" stop-opacity="0"/>
    </radialGradient>
  </defs>
  <rect width={@size.x} height={@size.y} fill="url(#sky)"/>
  <Layer camera={camera} pace={0.01} drop={0.0}><Stars/></Layer>
  <g transform={translate(Vector { x: @size.x * 0.8, y: camera.anchor.y })}>
    <g class="sun">
      <circle r="330" fill="url(#sunshine)"/>
      <circle r="58" fill="#fff1c2"/>
    </g>
  </g>
  <Layer camera={camera} pace={0.06} drop={0.0}><Clouds/></Layer>
  <Layer camera={camera} pace={0.14} drop={130.0}>
    <path class="far-town" d={far_town.walls}/>
  </Layer>
  <Layer camera={camera} pace={0.28} drop={195.0}>
    <path class="middle-town" d={middle_town.walls}/>
    <path class="windows dim" d={middle_town.windows}/>
  </Layer>
  <Layer camera={camera} pace={0.5} drop={262.0}>
    <path class="near-town" d={near_town.walls}/>
    <path class="windows" d={near_town.windows}/>
  </Layer>
}

// Repeats its children across the picture, `drop` below the wire. They move at `pace` times the
// camera's speed.
view Layer(camera: Camera, pace: F64, drop: F64, children: view()) {
  live width = F64(skyline.width)
  live shift = Vector { x: -(camera.origin.x * pace).floor_mod(@width), y: camera.anchor.y + drop }
  live copies = (camera.size.x / @width).to_int_clamped(0, 20) + 2

  <g transform={translate(@shift)}>
    for i in 0..@copies {
      <g transform="translate({i * skyline.width})">children()</g>
    }
  </g>
}

view Stars() {
  live dots =
    List.filled_by(70, i => "M {i * 613 % 1500} {-170 - i * i * 37 % 560} h 0.1").join(" ")

  <path class="stars" d={@dots}/>
}

view Clouds() {
  for i, (x, y, scale) in clouds key i {
    <path
      class="cloud"
      transform="translate({x} {y}) scale({scale})"
      d="M 0 0 a 16 16 0 0 1 16 -20 a 28 28 0 0 1 48 -18 a 36 36 0 0 1 68 6 a 22 22 0 0 1 34 14 a 10 10 0 0 1 8 18 Z"
    />
  }
}
