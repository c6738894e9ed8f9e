<svg xmlns="http://www.w3.org/2000/svg" viewBox="0 0 32 32">
  <rect width="32" height="32" rx="7" fill="#101b1a"/>
  <g fill="#fff"><ellipse cx="10" cy="16" rx="5" ry="7"/><ellipse cx="22" cy="16" rx="5" ry="7"/></g>
  <g fill="#101b1a"><circle cx="12" cy="17" r="2.6"/><circle cx="24" cy="17" r="2.6"/></g>
</svg>
