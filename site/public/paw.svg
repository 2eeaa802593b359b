<svg xmlns="http://www.w3.org/2000/svg" viewBox="0 0 32 32">
  <rect width="32" height="32" rx="7" fill="#e9eefa"/>
  <g fill="#c84816">
    <path d="M9 24Q11 16 16 16T23 24Q23 28 16 26Q9 28 9 24Z"/>
    <ellipse cx="7" cy="15" rx="2.5" ry="3.5"/>
    <ellipse cx="12.5" cy="9" rx="2.7" ry="4"/>
    <ellipse cx="19.5" cy="9" rx="2.7" ry="4"/>
    <ellipse cx="25" cy="15" rx="2.5" ry="3.5"/>
  </g>
</svg>
