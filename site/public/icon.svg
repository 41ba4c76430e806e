<svg xmlns="http://www.w3.org/2000/svg" viewBox="0 0 32 32">
  <path d="M6 30V14a11 11 0 0 1 22 0 7.5 7.5 0 0 1-15 0 4 4 0 0 1 8 0"
    fill="none" stroke="#5a9a3a" stroke-width="3.5" stroke-linecap="round"/>
</svg>
