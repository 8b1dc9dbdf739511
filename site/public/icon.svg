<svg xmlns="http://www.w3.org/2000/svg" viewBox="0 0 32 32">
  <rect width="32" height="32" rx="6" fill="#ffe2ae"/>
  <path d="M0 9V6a6 6 0 0 1 6-6h20a6 6 0 0 1 6 6v3Z" fill="#2c3f97"/>
  <path d="M0 9h32v2H0Z" fill="#f2b632"/>
  <path d="M4 15h24q0 7-6 9l4 6H6l4-6q-6-2-6-9Z" fill="#c9482a"/>
</svg>
