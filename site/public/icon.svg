<svg xmlns="http://www.w3.org/2000/svg" viewBox="0 0 32 32">
  <rect x="2" y="2" width="28" height="28" rx="6" fill="#ffd23f" stroke="#2d2440" stroke-width="2.5" stroke-dasharray="5 3"/>
  <path d="M12 13q0-4 4-4t4 3.5q0 2.5-4 4.5v2m0 4v.2" fill="none" stroke="#2d2440" stroke-width="3" stroke-linecap="round"/>
</svg>
