<svg xmlns="http://www.w3.org/2000/svg" viewBox="-34 -34 68 68">
  <rect x="-34" y="-34" width="68" height="68" rx="14" fill="#7a1f14"/>
  <path fill="none" stroke="#fff4dc" stroke-width="3" d="M5-15A7.07 7.07 0 1 0-5-15L15 5A7.07 7.07 0 1 0 15-5L-5 15A7.07 7.07 0 1 0 5 15L-15-5A7.07 7.07 0 1 0-15 5Z"/>
  <path stroke="#ffc145" stroke-width="4.5" stroke-linecap="round" d="M0 0h0M0-20h0M20 0h0M0 20h0M-20 0h0"/>
</svg>
