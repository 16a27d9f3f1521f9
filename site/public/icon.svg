<svg xmlns="http://www.w3.org/2000/svg" viewBox="0 0 32 32" fill="none" stroke-linecap="round">
  <rect width="32" height="32" rx="7" fill="#fff1cf"/>
  <path d="M 7 11 Q 16 25 25 11" stroke="#d6384b" stroke-width="3.5"/>
  <path d="M 7 8 V 26 M 25 8 V 26" stroke="#c98600" stroke-width="4"/>
</svg>
