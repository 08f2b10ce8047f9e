<svg xmlns="http://www.w3.org/2000/svg" viewBox="0 0 64 64">
  <rect x="3" y="3" width="58" height="58" rx="20" fill="#182248" stroke="#c9d2e3" stroke-width="6"/>
  <path d="M22 32h21v13H22ZM24 32l5-15" fill="#ff8a4c" stroke="#ff8a4c" stroke-width="8" stroke-linecap="round" stroke-linejoin="round"/>
</svg>
