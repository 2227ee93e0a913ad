<svg xmlns="http://www.w3.org/2000/svg" viewBox="-16 -16 32 32">
  <rect x="-16" y="-16" width="32" height="32" rx="7" fill="#050914"/>
  <circle r="4.5" fill="#fff"/>
  <circle r="10" fill="none" stroke="#3ee6a8" stroke-width="5" stroke-linecap="round" stroke-dasharray="0 10.472"/>
</svg>
