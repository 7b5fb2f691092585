<svg xmlns="http://www.w3.org/2000/svg" viewBox="-16 -16 32 32" fill="none" stroke-width="8">
  <circle r="12" stroke="#8fc3dd"/>
  <path d="M-12 0A12 12 0 0 1 -6 -10.4" stroke="#cf4520"/>
  <path d="M-6 -10.4A12 12 0 0 1 11.6 3.1" stroke="#3b429f"/>
</svg>
