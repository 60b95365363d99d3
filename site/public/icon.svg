<svg xmlns="http://www.w3.org/2000/svg" viewBox="0 0 32 32">
  <rect width="32" height="32" rx="7" fill="#3a4463"/>
  <path d="M4 5h9v10H4zM19 5h9v10h-9z" fill="#f8f3e6"/>
  <path d="M4 17h9v10H4zM19 17h9v10h-9z" fill="#0c0d14"/>
  <path d="M16 3v26" stroke="#e2b659" stroke-width="3" stroke-linecap="round"/>
</svg>
