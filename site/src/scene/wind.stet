// Streaks that show which way the wind is blowing, and how hard.
import ../camera { Camera }

const streak_count = 9

pub view Wind(wind: F64, ticks: Int, camera: Camera) {
  <g class="wind" opacity={min(wind.abs() * 3.5, 0.85)}>
    for i in 0..streak_count {
      // The streaks turn round in a lull, when they can't be seen.
      blown = F64(ticks * (4 + i % 3)) * wind.sign()
      x = (F64(i * 397) + blown).floor_mod(camera.size.x + 300.0) - 150.0
      y = camera.anchor.y - 340.0 + F64(i * 53)
      <path
        transform="translate({x} {y}) scale({wind.sign()} 1)"
        d="M -70 0 h 110 a 11 11 0 1 0 -11 -12"
      />
    }
  </g>
}
