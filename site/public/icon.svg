<svg xmlns="http://www.w3.org/2000/svg" viewBox="0 0 32 32">
  <rect x="1" y="1" width="30" height="30" rx="8" fill="#92da62" stroke="#274314" stroke-width="2"/>
  <circle cx="10" cy="11" r="3.5" fill="#1c2420" stroke="#fff" stroke-width="2.5"/>
  <circle cx="22" cy="11" r="3.5" fill="#1c2420" stroke="#fff" stroke-width="2.5"/>
  <path d="M9 20q7 6 14 0" fill="none" stroke="#274314" stroke-width="2" stroke-linecap="round"/>
</svg>
