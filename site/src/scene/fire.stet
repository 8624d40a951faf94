// The torches, each with the column of heat that rises from it.
import ../rules/torch { Torch, heat_height, heat_radius }

const flame = "M 0 2 C -30 -4 -28 -34 -14 -52 C -13 -42 -9 -39 -6 -37 C -10 -58 -2 -76 6 -88 C 7 -66 26 -52 25 -26 C 24 -10 14 0 0 2 Z"

pub view FireGradients() {
  <defs>
    <radialGradient id="heat" cy="0.5" fy="0.86">
      <stop offset="0" stop-color="#ffb02e" stop-opacity="0.8"/>
      <stop offset="0.55" stop-color="#ff8a2a" stop-opacity="0.34"/>
      <stop offset="1" stop-color="#ff6a2a" stop-opacity="0"/>
    </radialGradient>
  </defs>
}

// The pole's foot is at `foot_x`, and it bends as the torch sways.
pub view TorchOnPole(torch: Torch, foot_x: F64) {
  live foot = foot_x - F64(torch.x)
  live size = 0.35 + F64(torch.power) / 160.0

  <g class="torch" transform="translate({torch.x} {torch.y})">
    <rect
      x={-heat_radius}
      y={-heat_height}
      width={2 * heat_radius}
      height={heat_height + 40}
      fill="url(#heat)"
    />
    <path class="pole" d="M 0 20 Q {@foot} 260 {@foot} 1200"/>
    <g transform="scale({@size})">
      <g class="flame" style.animation-delay="{-foot_x}ms">
        <path fill="#f2542d" d={flame}/>
        <path fill="#ffa630" d={flame} transform="scale(-0.74 0.76)"/>
        <path fill="#fff0b0" d={flame} transform="scale(0.42 0.44)"/>
      </g>
      for i in 0..3 {
        <circle class="ember" cx={i * 11 - 11} cy="-50" r="2" style.animation-delay="{i * -530}ms"/>
      }
    </g>
    <path class="cup" d="M -27 -3 h 54 l -4 9 q -4 16 -16 19 v 10 h -14 v -10 q -12 -3 -16 -19 Z"/>
    <path class="cup-band" d="M -23 6 h 46"/>
  </g>
}
