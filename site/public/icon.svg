<svg xmlns="http://www.w3.org/2000/svg" viewBox="-20 -80 40 40">
  <rect x="-20" y="-80" width="40" height="40" rx="8" fill="#111c36"/>
  <circle cy="-47" r="3" fill="#f5c86b"/>
  <path d="M-1.5-75h3v4Q8-70 8-61Q8-53 12-49H-12Q-8-53-8-61Q-8-70-1.5-71Z" fill="#f5c86b"/>
</svg>
