<svg xmlns="http://www.w3.org/2000/svg" viewBox="0 0 32 32">
  <rect width="32" height="32" rx="8" fill="#1b1823"/>
  <rect x="3" y="11" width="8" height="10" rx="2.5" fill="#8db8ff"/>
  <rect x="12" y="11" width="8" height="10" rx="2.5" fill="#ff9ad5"/>
  <rect x="21" y="11" width="8" height="10" rx="2.5" fill="#ffd25e"/>
</svg>
