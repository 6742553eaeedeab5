<svg xmlns="http://www.w3.org/2000/svg" viewBox="0 0 32 32">
  <rect width="32" height="32" rx="7" fill="#191a2c"/>
  <circle cx="16" cy="16" r="11" fill="none" stroke="#5fdcff" stroke-width="3" stroke-dasharray="5 3.64"/>
  <circle cx="16" cy="16" r="6" fill="#ff4f9a"/>
</svg>
