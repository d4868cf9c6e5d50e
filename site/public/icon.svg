<svg xmlns="http://www.w3.org/2000/svg" viewBox="0 0 32 32">
  <rect width="32" height="32" rx="7" fill="#0b1c21"/>
  <g fill="#9bdcf4">
    <circle cx="21" cy="8" r="4.6"/>
    <circle cx="17.5" cy="16" r="1.8"/>
    <circle cx="12" cy="23.5" r="4.6"/>
  </g>
</svg>
