<svg xmlns="http://www.w3.org/2000/svg" viewBox="0 0 32 32">
  <path d="M 3 29 L 12 20" stroke="#c8352e" stroke-width="5" stroke-linecap="round"/>
  <circle cx="19" cy="13" r="12" fill="#33303d" stroke="#9c98a8" stroke-width="1.5"/>
  <circle cx="19" cy="13" r="7.5" fill="#db9238" stroke="#f5d58c" stroke-width="1.5"/>
</svg>
