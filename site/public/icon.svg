<svg xmlns="http://www.w3.org/2000/svg" viewBox="0 0 32 32" fill="none" stroke="#fff" stroke-linecap="round" stroke-linejoin="round">
  <circle cx="16" cy="16" r="15" fill="#1f3fa8" stroke="none"/>
  <ellipse cx="16" cy="16" rx="15" ry="5" opacity=".5"/>
  <path d="M16 16L24 7M18 7h6v6" stroke-width="2.5"/>
</svg>
