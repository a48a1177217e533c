<svg xmlns="http://www.w3.org/2000/svg" viewBox="0 0 32 32">
  <rect width="32" height="32" rx="7" fill="#17123a"/>
  <path d="M3 26C7 26 7 7 11 7s4 17 8 17 3-9 6-9 2 3 4 3" fill="none" stroke="#ffd166" stroke-width="3" stroke-linecap="round"/>
  <circle cx="11" cy="7" r="3.5" fill="#f0435a"/>
</svg>
