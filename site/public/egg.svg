<svg xmlns="http://www.w3.org/2000/svg" viewBox="0 0 32 32">
  <path d="M16 2C10 2 5 12 5 19a11 11 0 0 0 22 0C27 12 22 2 16 2Z" fill="#f1e4c3" stroke="#7d6844" stroke-width="1.5"/>
  <g fill="#86673a"><circle cx="12" cy="19" r="1.8"/><circle cx="20" cy="14" r="1.5"/><circle cx="19" cy="24" r="1.5"/></g>
</svg>
