<svg xmlns="http://www.w3.org/2000/svg" viewBox="0 0 32 32" stroke-width="4" stroke-linecap="round">
  <rect width="32" height="32" rx="7" fill="#201d2e"/>
  <path d="M7 13v6" stroke="#ff8fb8"/>
  <path d="M13 7v18" stroke="#5ee0a0"/>
  <path d="M19 11v10" stroke="#62b4ff"/>
  <path d="M25 14v4" stroke="#ffd95e"/>
</svg>
