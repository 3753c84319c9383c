<svg xmlns="http://www.w3.org/2000/svg" viewBox="0 0 32 32">
  <rect width="32" height="32" rx="7" fill="#3a2547"/>
  <path d="M5 5l9 5q-8 3-9-5zM27 5l-9 5q8 3 9-5z" fill="#ffd95e"/>
  <rect x="3" y="16" width="26" height="11" rx="3" fill="#1c1124" stroke="#e6b450" stroke-width="3"/>
  <path d="M5 17.5l3.7 6 3.6-6 3.7 6 3.7-6 3.6 6 3.7-6z" fill="#f6ecd2"/>
</svg>
