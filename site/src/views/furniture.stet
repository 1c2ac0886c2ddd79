// The table itself, seen from above: a wooden rim, the felt, and a dish in the middle.

pub view Furniture() {
  <radialGradient id="wood">
    <stop offset="0.88" stop-color="#2c1a12"/>
    <stop offset="0.92" stop-color="#5b3823"/>
    <stop offset="0.98" stop-color="#4a2c1b"/>
    <stop offset="1" stop-color="#24150e"/>
  </radialGradient>
  <radialGradient id="candlelight">
    <stop offset="0" stop-color="#3d2c36"/>
    <stop offset="1" stop-color="#221a2c"/>
  </radialGradient>
  <radialGradient id="flame">
    <stop offset="0.15" stop-color="#fff"/>
    <stop offset="0.4" stop-color="#ffc247"/>
    <stop offset="1" stop-color="#ff9d2e" stop-opacity="0"/>
  </radialGradient>
  <circle r="494" fill="url(#wood)"/>
  for radius in [449, 458, 471, 480] {
    <circle
      class="grain"
      r={radius}
      stroke-dasharray="{radius} 40 170 25 90 60"
      transform="rotate({radius * 37})"
    />
  }
  <circle class="felt" r="438"/>
  <circle class="dish" r="178" fill="url(#candlelight)"/>
  <circle class="stitches" r="171"/>
  <g class="candle">
    <circle r="130" fill="url(#flame)" opacity="0.3"/>
    <circle r="54" fill="#5b3823" stroke="#b08a55" stroke-width="3"/>
    <circle r="34" fill="#e8cf9f"/>
    <circle r="30" fill="url(#flame)"/>
  </g>
}
