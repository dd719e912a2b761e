<svg xmlns="http://www.w3.org/2000/svg" viewBox="0 0 48 48">
  <rect width="48" height="48" rx="10" fill="#14352a"/>
  <path fill="#cbe88b" d="M24 22c1-9 9-13 18-12-1 9-9 14-18 12zm0 7c-1-9-9-13-18-12 1 9 9 14 18 12z"/>
  <path stroke="#cbe88b" stroke-width="3" stroke-linecap="round" d="M24 22v18"/>
</svg>
