<svg xmlns="http://www.w3.org/2000/svg" viewBox="0 0 32 32">
  <rect width="32" height="32" rx="7" fill="#11403d"/>
  <path d="M6 7h7v6h6v6h7v6H6z" fill="#f3d48a"/>
</svg>
