<svg xmlns="http://www.w3.org/2000/svg" viewBox="0 0 32 32">
  <path d="M16 1 30 8 16 15 2 8z" fill="#ffe282"/>
  <path d="M2 8l14 7v16L2 24z" fill="#f3c055"/>
  <path d="M30 8l-14 7v16l14-7z" fill="#de982c"/>
  <ellipse cx="16" cy="8" rx="4" ry="2" fill="#341c0a"/>
  <ellipse cx="9" cy="19" rx="2.4" ry="3.2" fill="#341c0a"/>
  <ellipse cx="23" cy="21" rx="2.4" ry="3.2" fill="#fa6452"/>
</svg>
