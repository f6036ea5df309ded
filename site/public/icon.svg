<svg xmlns="http://www.w3.org/2000/svg" viewBox="0 0 32 32">
  <path d="M3 3l9 6h8l9-6v16c0 7-6 10-13 10S3 26 3 19z" fill="#f3a04b"/>
  <path d="M7.5 18q3 3 6 0" fill="none" stroke="#241a33" stroke-width="2" stroke-linecap="round"/>
  <circle cx="21.5" cy="18" r="3" fill="#241a33"/>
</svg>
