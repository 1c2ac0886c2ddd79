<svg xmlns="http://www.w3.org/2000/svg" viewBox="-16 -16 32 32" fill="none" stroke-width="2.5" stroke-linecap="round">
  <circle r="16" fill="#181425"/>
  <path d="M0-12A12 12 0 1 1-12 0" stroke="#ecbe3f"/>
  <path d="M0-7.5A7.5 7.5 0 1 1-7.5 0" stroke="#ff8fb3"/>
  <path d="M0-3A3 3 0 1 1-3 0" stroke="#8fd8ff"/>
</svg>
