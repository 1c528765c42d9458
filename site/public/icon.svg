<svg xmlns="http://www.w3.org/2000/svg" viewBox="0 0 32 32">
  <g fill="#c9a25a"><ellipse cx="16" cy="19" rx="15" ry="10"/><circle cx="9" cy="10" r="6"/><circle cx="23" cy="10" r="6"/></g>
  <path d="M7 10h4M21 10h4M7 20q9 6 18 0" fill="none" stroke="#33260f" stroke-width="2.5" stroke-linecap="round"/>
</svg>
