import ../rules/verdict { Stars }

pub view StarRow(count: Stars) {
  <svg class="star-row" viewBox="0 0 78 26" role="img" aria-label="{count} of 3 stars">
    for i in 0..3 {
      <path
        class.earned={i < count}
        transform="translate({13 + 26 * i} 14)"
        d="M 0 -11 L 3.4 -4 L 11 -3 L 5.5 2.4 L 6.8 10 L 0 6.4 L -6.8 10 L -5.5 2.4 L -11 -3 L -3.4 -4 Z"
      />
    }
  </svg>
}
