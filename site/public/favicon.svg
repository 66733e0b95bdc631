<svg xmlns="http://www.w3.org/2000/svg" viewBox="0 0 32 32">
  <path fill="#73389b" d="M8 23h16v6H8z"/>
  <path fill="#4cc38a" d="M8 17h16v6H8z"/>
  <path fill="#ffa24a" d="M8 11h16v6H8z"/>
  <path fill="none" stroke="#5d8a8a" stroke-width="2" stroke-linejoin="round" d="M6 6l2 3v21h16V9l2-3"/>
  <circle fill="#c62f45" cx="16" cy="7" r="4.5"/>
</svg>
