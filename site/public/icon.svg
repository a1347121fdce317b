<svg xmlns="http://www.w3.org/2000/svg" viewBox="-46 -28 172 172">
  <path fill="#2f9bae" d="M 0,0 C 12,-7 28,-8 40,-3 46,12 56,26 76,31 70,12 70,-4 86,-12 95,-4 107,0 120,0
    114,22 88,28 80,54 88,78 105,92 120,96 107,96 95,92 86,84 70,92 68,108 76,127 56,122 46,108 40,93
    28,88 12,89 0,96 -15,92 -34,78 -40,54 -32,28 -6,22 0,0 Z"/>
  <circle cx="-10" cy="46" r="9" fill="#10283a" stroke="#fff" stroke-width="6"/>
</svg>
