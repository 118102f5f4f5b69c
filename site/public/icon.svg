<svg xmlns="http://www.w3.org/2000/svg" viewBox="0 0 32 32">
  <rect width="32" height="32" rx="7" fill="#141a3a"/>
  <path d="M3 6h8l7 7H3z" fill="#e2492f"/>
  <path d="m11 6 7 7v13l-7-7z" fill="#b32a26"/>
  <path d="M11 19h13l5 3.5-5 3.5h-6z" fill="#e2492f"/>
  <circle cx="25" cy="10" r="4" fill="#f3ecf7"/>
</svg>
