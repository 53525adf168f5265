<svg xmlns="http://www.w3.org/2000/svg" viewBox="0 0 32 32">
  <path d="M2 12a14 14 0 0 0 28 0z" fill="#8b949c"/>
  <ellipse cx="16" cy="12" rx="14" ry="7" fill="#dfe4e8" stroke="#59616a"/>
  <ellipse cx="14.5" cy="13" rx="10.5" ry="4.5" fill="#1f8fc0" transform="rotate(12 14.5 13)"/>
</svg>
