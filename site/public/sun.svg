<svg xmlns="http://www.w3.org/2000/svg" viewBox="0 0 32 32">
  <rect width="32" height="32" rx="6" fill="#e9865a"/>
  <circle cx="16" cy="21" r="10" fill="#ffd257"/>
  <path d="M0 22h32v4a6 6 0 0 1-6 6H6a6 6 0 0 1-6-6z" fill="#53794d"/>
</svg>
