<svg xmlns="http://www.w3.org/2000/svg" viewBox="0 0 32 32">
  <rect width="32" height="32" rx="7" fill="#14655f"/>
  <path d="M9 8v16M13.7 8v16M18.3 8v16M23 8v16M5.5 21l21-10" stroke="#fff" stroke-width="2.2" stroke-linecap="round"/>
</svg>
