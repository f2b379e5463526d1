<svg xmlns="http://www.w3.org/2000/svg" viewBox="0 0 32 32" fill="none" stroke-width="4" stroke-linecap="round">
  <rect width="32" height="32" rx="6" fill="#f4ead2"/>
  <path d="M11 16a7 7 0 1 1 10 0" stroke="#68977f"/>
  <path d="M3 27q13-8 26 0" stroke="#3f8aa3"/>
</svg>
