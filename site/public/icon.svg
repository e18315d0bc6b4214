<svg xmlns="http://www.w3.org/2000/svg" viewBox="0 0 32 32">
  <rect width="32" height="32" rx="6" fill="#ffcc00"/>
  <rect x="8" y="10" width="16" height="16" rx="3" fill="#1b1d22"/>
  <path d="M13 10V5h6v5M12 26v3M20 26v3" fill="none" stroke="#1b1d22" stroke-width="2"/>
</svg>
