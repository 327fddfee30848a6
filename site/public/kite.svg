<svg xmlns="http://www.w3.org/2000/svg" viewBox="-16 -16 32 32">
  <circle r="14" fill="#fbf1dc" stroke="#d9432b" stroke-width="3"/>
  <path d="M0-12 3-7 8.5-8.5 7-3 12 0 7 3 8.5 8.5 3 7 0 12-3 7-8.5 8.5-7 3-12 0-7-3-8.5-8.5-3-7Z" fill="#24467a"/>
  <circle r="5.5" fill="#d9432b" stroke="#fbf1dc"/>
</svg>
