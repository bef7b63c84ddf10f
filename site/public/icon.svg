<svg xmlns="http://www.w3.org/2000/svg" viewBox="0 0 32 32">
  <rect width="32" height="32" rx="6" fill="#a62b1f"/>
  <circle cx="16" cy="11" r="5.5" fill="#f2b632"/>
  <path d="M7 5v23M25 5v23M5 19h22M7 20l18 8M25 20L7 28" fill="none" stroke="#fdf6e6" stroke-width="2" stroke-linecap="round"/>
</svg>
