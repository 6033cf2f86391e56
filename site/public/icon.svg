<svg xmlns="http://www.w3.org/2000/svg" viewBox="0 0 32 32" fill="none" stroke-linecap="round" stroke-width="3">
  <circle cx="16" cy="16" r="14" fill="#f3e9d8" stroke="#ff4b3e"/>
  <path d="M12 12v1M20 12v1M10 19q6 6 12 0" stroke="#17110f"/>
</svg>
