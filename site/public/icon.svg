<svg xmlns="http://www.w3.org/2000/svg" viewBox="0 0 32 32">
  <rect width="32" height="32" rx="7" fill="#0b3a5b"/>
  <path d="M16 12v14M11 27h10" stroke="#e8f1f7" stroke-width="2.5"/>
  <circle cx="16" cy="10" r="6" fill="#ffb11f"/>
</svg>
