<svg xmlns="http://www.w3.org/2000/svg" viewBox="0 0 32 32">
  <path d="M16 15v11a3 3 0 0 0 6 0" fill="none" stroke="#7a5a3a" stroke-width="2.5" stroke-linecap="round"/>
  <path d="M2 17a14 14 0 0 1 28 0q-4.7-4-9.3 0q-4.7-4-9.4 0q-4.6-4-9.3 0" fill="#2c7a7b"/>
</svg>
