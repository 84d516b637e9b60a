<svg xmlns="http://www.w3.org/2000/svg" width="28" height="28" viewBox="0 0 28 28">
  <circle cx="14" cy="14" r="12" fill="#cdeeff" fill-opacity="0.2" stroke="#fff" stroke-width="1.5"/>
  <path d="M7 13a7 7 0 0 1 6-6" fill="none" stroke="#fff" stroke-width="1.5" stroke-linecap="round"/>
</svg>
