<svg xmlns="http://www.w3.org/2000/svg" viewBox="-28 -37 56 56">
  <circle r="15" fill="#f6cfa4"/>
  <path d="M-15 -6q-1 -11 -9 -9q8 -14 18 -2q0 -10 6 -14q6 4 6 14q10 -12 18 2q-8 -2 -9 9z" fill="#d6302b"/>
  <g fill="none" stroke-linecap="round">
    <path d="M-23 -13h0M0 -31h0M23 -13h0" stroke="#f3b63a" stroke-width="8"/>
    <path d="M-5.5 0h0M5.5 0h0" stroke="#33201c" stroke-width="4"/>
    <path d="M-4 7q4 4 8 0" stroke="#33201c" stroke-width="2"/>
  </g>
</svg>
