<svg xmlns="http://www.w3.org/2000/svg" viewBox="-16 -16 32 32">
  <rect x="-16" y="-16" width="32" height="32" rx="7" fill="#0b1325"/>
  <path d="M3 -13 L-9 3 H-1 L-3 13 L9 -3 H1 Z" fill="#ffc75f"/>
</svg>
