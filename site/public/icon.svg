<svg xmlns="http://www.w3.org/2000/svg" viewBox="0 0 32 32">
  <rect width="32" height="32" rx="7" fill="#c2571a"/>
  <g fill="#fffdf7">
    <circle cx="9.5" cy="12" r="2.3"/>
    <circle cx="9.5" cy="20" r="2.3"/>
    <path d="M15 6h2v20h-2zM20 6h5v20h-5z"/>
  </g>
</svg>
