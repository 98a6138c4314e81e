<svg xmlns="http://www.w3.org/2000/svg" viewBox="-16 -16 32 32">
  <circle r="11" fill="#fbf4e4" stroke="#9c8763" stroke-width="2"/>
  <circle cy="-10.5" r="5" fill="#b4531f"/>
  <circle cx="9.5" cy="5.5" r="5" fill="#1b7a6e"/>
  <circle cx="-9.5" cy="5.5" r="5" fill="#6f4fb3"/>
</svg>
