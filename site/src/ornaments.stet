// What a kolam earns by being one loop: colored powder between its lines, and lit lamps.

// Rings of color from the middle outward. It's drawn once, and every picture's fill refers to it.
pub view Powder() {
  <svg class="powder" aria-hidden="true">
    <radialGradient id="powder">
      <stop offset="0.05" stop-color="#ffb81f"/>
      <stop offset="0.35" stop-color="#f0621a"/>
      <stop offset="0.58" stop-color="#cf1566"/>
      <stop offset="0.8" stop-color="#7a35c9"/>
      <stop offset="0.96" stop-color="#0a8fb0"/>
    </radialGradient>
  </svg>
}

// A clay lamp for each side of the stage.
pub view Lamps(are_lit: Bool) {
  for _ in 0..2 {
    <svg class="lamp" class.lit={are_lit} viewBox="-40 -62 80 92" aria-hidden="true">
      <path class="flame" d="M0 -2C-15 -10 -9 -30 0 -48C9 -30 15 -10 0 -2Z"/>
      <path class="wick" d="M0 2V-10"/>
      <path class="bowl" d="M-36 -2Q0 8 36 -2C32 18 18 26 0 26C-18 26 -32 18 -36 -2Z"/>
      <path class="beads" d="M-20 11h0M-10 14h0M0 15h0M10 14h0M20 11h0"/>
    </svg>
  }
}
