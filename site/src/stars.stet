import ./scorecard { Stars }

pub view StarRow(stars: Stars) {
  <span class="stars" role="img" aria-label="{stars} of 3 stars">
    for star in 0..3 {
      <svg viewBox="0 0 24 24" class.won={star < stars}>
        <path d="M 12 2.5 l 2.9 6 6.6 .9 -4.8 4.6 1.2 6.5 -5.9 -3.1 -5.9 3.1 1.2 -6.5 -4.8 -4.6 6.6 -.9 Z"/>
      </svg>
    }
  </span>
}
