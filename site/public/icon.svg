<svg xmlns="http://www.w3.org/2000/svg" viewBox="-23 -23 46 46">
  <path d="M-9 6Q-11 17-18 16M-3 8Q-3 17-7 21M3 8Q3 17 7 21M9 6Q11 17 18 16" fill="none" stroke="#cf86e8" stroke-width="4" stroke-linecap="round"/>
  <ellipse cy="-5" rx="15" ry="16" fill="#cf86e8"/>
  <circle cx="-6" cy="-1" r="3"/>
  <circle cx="6" cy="-1" r="3"/>
</svg>
