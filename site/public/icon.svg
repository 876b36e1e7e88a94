<svg xmlns="http://www.w3.org/2000/svg" viewBox="0 0 32 32">
  <path fill="#fb8a94" d="M16 1 30 8 16 15 2 8Z"/>
  <path fill="#f2cf45" d="M2 8 16 15V31L2 24Z"/>
  <path fill="#5aa9e6" d="M30 8 16 15V31L30 24Z"/>
</svg>
