<svg xmlns="http://www.w3.org/2000/svg" viewBox="0 0 32 32">
  <rect width="32" height="32" rx="7" fill="#0d1233"/>
  <path d="M16 15V32" stroke="#8d93bd" stroke-width="2.5"/>
  <path transform="rotate(-45 16 15)" d="M16 4V24M12.5 8h7M11 15h10M9 22h14" stroke="#ffc93c" stroke-width="2.5" stroke-linecap="round"/>
</svg>
