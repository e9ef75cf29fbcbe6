<svg xmlns="http://www.w3.org/2000/svg" viewBox="0 0 32 32">
  <path d="M0 29C7 27 8 4 16 4s9 23 16 25z" fill="#d99a48"/>
  <ellipse cx="16" cy="19" rx="5" ry="7" fill="#fff0e2"/>
</svg>
