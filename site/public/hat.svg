<svg xmlns="http://www.w3.org/2000/svg" viewBox="-20 -35 40 40">
  <path d="M-11 -8L-9 -22Q0 -27 9 -22L11 -8Z" fill="#d8352a"/>
  <path d="M-10.5 -12H10.5" stroke="#ffe9a8" stroke-width="3"/>
  <rect x="-19" y="-10" width="38" height="5" rx="2.5" fill="#d8352a"/>
</svg>
