<svg xmlns="http://www.w3.org/2000/svg" viewBox="0 0 16 16">
  <rect width="16" height="16" fill="#f3e7cd"/>
  <path d="M4 0v16M12 0v16" stroke="#2b5c8a" stroke-width="5"/>
  <path d="M0 4h16M0 12h16" stroke="#b4532a" stroke-width="5" opacity=".65"/>
</svg>
