<svg xmlns="http://www.w3.org/2000/svg" viewBox="0 0 32 32">
  <rect width="32" height="32" rx="9" fill="#17493b"/>
  <path d="M8 19a8 8 0 0 1 16 0z" fill="#f3c969"/>
  <path d="M7 23.5h18" stroke="#fdf8ec" stroke-width="2.5" stroke-linecap="round"/>
</svg>
